// The lines that clients send and receive, which README.md describes.
import ./broker { Obstruction, Reason }
import ./ranch { Ranch }

pub const max_line_size = 256

pub type SignIn = telescope(token: Text) | operator(token: Text)
pub type OperatorCommand = status

pub fn parse_sign_in(line: [u8]) -> SignIn? {
  match (try line.utf8()).words().list() {
    ["telescope", token] => :telescope(token)
    ["operator", token] => :operator(token)
    else => none
  }
}

pub fn parse_operator_command(line: [u8]) -> OperatorCommand? {
  match (try line.utf8()).words().list() {
    ["status"] => :status
    else => none
  }
}

pub fn status_line(ranch: Ranch, obstructions: [Obstruction]) -> Text {
  "status{listed(ranch, obstructions)}\n"
}

fn listed(ranch: Ranch, obstructions: [Obstruction]) -> Text {
  obstructions.map(each => " {ranch.telescopes[each.telescope].name}:{word(each.reason)}").join("")
}

table word(reason: Reason) -> Str {
  :disconnected => "disconnected"
  :stale        => "stale"
}
