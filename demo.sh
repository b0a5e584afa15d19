#!/usr/bin/env bash
# demo.sh PROGRAM [PORT]
#
# Starts the broker on the example ranch, plays two controllers and the operator through one
# closing, and prints what each of them hears, apart from the ticks.
set -e
program=$1 port=${2:-7624}
export TELESCOPE_TOKENS=ann:ann-demo-0123456789,bob:bob-demo-0123456789
export OPERATOR_TOKENS=desk:desk-demo-0123456789

exec 4< <(exec "$program" --listen "127.0.0.1:$port" --ranch "$(dirname "$0")/ranch.example.json")
trap "kill $!" EXIT
read -r _ <&4  # The broker prints a line once it's listening.

# controller NAME POSE PARKED_POSE. Its telescope parks within a tick of being asked.
controller() {
  local name=$1 pose=$2 owed=
  exec 3<>"/dev/tcp/127.0.0.1/$port"
  echo "telescope $name-demo-0123456789" >&3
  while read -r word first rest <&3; do
    case $word in
      tick)
        echo "position $first $pose" >&3
        if [ "$owed" ]; then echo "parked $owed" >&3; owed=; fi
        continue ;;
      park) owed=$first pose=$3 ;;
      bye) return ;;
    esac
    echo "$name: $word $first $rest"
  done
}

controller ann "altaz 75 180" "altaz 5 180" &
controller bob "equatorial 0 -58.5 east" "equatorial 0 -58.5 east" &
sleep 0.5

exec 3<>"/dev/tcp/127.0.0.1/$port"
printf 'operator desk-demo-0123456789\nstatus\nclose\n' >&3
while read -r word rest <&3; do
  if [ "$word" != tick ]; then echo "operator: $word $rest"; fi
  case $word in
    clear) exit 0 ;;
    blocked) exit 1 ;;
  esac
done
exit 1
