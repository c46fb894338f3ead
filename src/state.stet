// The state that all connections share. A change runs on a draft, so if it fails or panics, the
// state stays as it was and the other connections carry on.
import shared_state { SharedState }
import ./board { Board, Speed }

pub shared port Shared = SharedState<Board>

pub fn new(speed: Speed) -> SharedState<Board> { shared_state.new(Board(speed)) }
