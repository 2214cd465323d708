// Shares work among the cores.

// The routers are cut into this many runs, each of which has its own scratch space.
const run_count = 32

pub fn run_size(router_count: Size) -> Size { max(router_count.ceil_div(run_count), 1) }
