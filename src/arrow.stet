// The arrow keys, which aim a held egg and steer the catcher of a flying one.
pub type Arrow = left | right | up | down
