// The reasons that a scheduler gives when it refuses a call, a start or a save.

// Why a call was refused. A refused call changes nothing.
pub type Misuse = clock_went_back | already_running | nothing_running

Misuse is Shown {
  fn text(self) -> Text {
    match self {
      :clock_went_back => "the time is earlier than in an earlier call"
      :already_running => "the running task has to be preempted or finished first"
      :nothing_running => "no task is running"
    }
  }
}

// Why saved learning was refused. `malformed` says where and how.
pub type BadLearning =
  | malformed(Text)
  | size_below_one
  | count_below_one
  | kind_twice
  | too_much_work
  | no_order

BadLearning is Shown {
  fn text(self) -> Text {
    match self {
      :malformed(reason) => "the saved learning is cut short or malformed: {reason}"
      :size_below_one => "the saved learning has a size below 1"
      :count_below_one => "the saved learning has a count below 1"
      :kind_twice => "the saved learning has a kind twice"
      :too_much_work => "a kind's sizes add up to more than 2^61, either as saved or once scaled"
        + " (if you gave a scale, check it, since it applies again at each start that gives it)"
      :no_order => "the learning was saved without a memory, so it has no order to forget tasks in"
    }
  }
}

// Why saving was refused. `kind_not_read_back` has the kind's JSON.
pub type CannotSave = kind_not_read_back(Text) | too_much_held

CannotSave is Shown {
  fn text(self) -> Text {
    match self {
      :kind_not_read_back(written) => "a kind's JSON doesn't read back as the same kind: {written}"
      :too_much_held => "a kind's tasks add up to more than 2^61 ticks, which is too much to save"
    }
  }
}
