// What each of a flag's guards takes its state to be, without a visit to each at every write.
//
// Guards on one flag may disagree, since each starts from its own declaration and sees only the
// later writes. They're numbered in order, so those that saw a write are the ones below some
// number.

pub type FlagState =
  // It hasn't been cleared since its last set.
  | set
  // It has, and may be set until all of its bytes are durable. A fence can't afford to look for the
  // flags that it settles, so they stay in this state until a store finds them durable.
  | clearing
  // It has been durable since it was cleared.
  | clear

pub type FlagEvent = set | clear | found_durable

pub spec fn FlagState.after(self, event: FlagEvent) -> FlagState {
  match event {
    :set => :set
    :clear => if self == :set { :clearing } else { self }
    :found_durable => if self == :clearing { :clear } else { self }
  }
}

// Each field counts the guards that saw some event, because they were declared before it. It's 0 if
// there hasn't been one. A set starts the other three again, since it undoes what they stand for.
pub data FlagHistory {
  // Those that saw the last set. That overrides whatever they declared.
  guards_at_set: Size = 0,
  // Those that saw the last clear. A later guard that's declared set still needs one.
  guards_at_clear: Size = 0,
  // Those that saw the flag last found durable. That's all that one which was never set waits for.
  guards_at_durable: Size = 0,
  // Those that saw a clear, and then saw the flag found durable. Another clear doesn't undo that.
  guards_at_durable_clear: Size = 0,
}

pub spec fn FlagHistory.is_within(self, declared: Int) -> Bool {
  @guards_at_set <= declared
    and @guards_at_durable_clear <= @guards_at_clear <= declared
    and @guards_at_durable <= declared
}

// Returns the state as the guard with this number sees it. `was_set` is what that guard declared.
pub fn FlagHistory.state(self, number: Int, was_set: Bool) -> FlagState {
  needs_clear = was_set or number < @guards_at_set
  if needs_clear and number >= @guards_at_clear { return :set }
  guards_safely_clear = if needs_clear { @guards_at_durable_clear } else { @guards_at_durable }
  if number < guards_safely_clear { :clear } else { :clearing }
}

pub fn FlagHistory.record(edit self, event: FlagEvent, declared: Size) {
  proved require @is_within(declared)
  claim @is_within(declared)
  claim every number in 0..declared {
    every was_set: Bool {
      @state(number, was_set) == (old self).state(number, was_set).after(event)
    }
  }

  match event {
    :set => self = FlagHistory { guards_at_set: declared }
    :clear => @guards_at_clear = declared
    :found_durable => {
      @guards_at_durable = declared
      @guards_at_durable_clear = @guards_at_clear
    }
  }
}
