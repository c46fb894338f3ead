// The state that all connections share. A change runs on a draft, so if it fails or panics, the
// state stays as it was and the other connections carry on.
import shared_state { SharedState }
import ./layout { Layout }

pub shared port Shared = SharedState<Layout>

pub fn new() -> SharedState<Layout> { shared_state.new(Layout.opening()) }
