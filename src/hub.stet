// Shares one Broker among the connections, and wakes them when it changes.
import shared_state { SharedState }
import tasks
import ./broker { Broker, Session }
import ./ranch { Ranch }

pub shared port Hub = SharedState<Broker>

pub const controller_news = tasks.Notify.new()

pub fn new(take ranch: Ranch) -> SharedState<Broker> { shared_state.new(Broker(ranch)) }

// However a controller's connection ends, even in a panic, this is dropped and it's disconnected.
pub unique type Link { pub readonly session: Session } cleanup disconnect(session)

pub fn connect(telescope: Size) -> Link {
  session = shared_state.change(Hub, (broker, tx) => {
    tx.wake_all(controller_news)  // The connection that this one replaces has to end.
    broker.connect(telescope)
  })

  Link { session }
}

fn disconnect(session: Session) {
  shared_state.change(Hub, (broker, _) => broker.disconnect(session))
}
