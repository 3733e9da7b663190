// Limits what a message's style sheets may cost.

pub data OverLimit {}

pub type Budget { pub readonly left: Size }

pub fn Budget.new(limit: Size) -> Budget { Budget { left: limit } }

pub fn Budget.spend(edit self, cost: Size) fails OverLimit {
  claim fails == (cost > old @left)
  claim if succeeds { @left == old @left - cost }

  if cost > @left { fail OverLimit {} }
  @left -= cost
}
