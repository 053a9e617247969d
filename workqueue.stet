// A work queue for programs that keep things in a desired state.

pub module
