// Changes to the study, each of which is a step that can be undone.
part of app

// Whether the study is now what that change makes of it, or as it was if the change is refused.
pub spec fn has_made(before: App, change: Change, after: App) -> Bool {
  after.study == (before.study.after(change) catch _ { before.study })
}

pub fn App.toggle_ratio(edit self) {
  claim has_made(old self, :toggle_ratio(old @cursor), self)

  @attempt(:toggle_ratio(@cursor))
}

pub fn App.erase(edit self) {
  claim has_made(old self, :erase(old @cursor), self)

  @attempt(:erase(@cursor))
}

fn App.attempt(edit self, change: Change) {
  @apply(change) catch e { @refuse(e) }
}

// If the estimate then waits for a new judgment, `may_ask` opens its prompt.
pub fn App.apply(edit self, change: Change, may_ask: Bool = true) {
  claim has_made(old self, change, self)
  claim may_ask or @prompt == old @prompt

  next = @study.after(change)
  if next == @study { return }
  awaited = @awaited_judgment()
  @step_to(next)
  if may_ask and @awaited_judgment() is some(age) and awaited != some(age) {
    @ask(:judgment(age), "")
  }
}

// Makes a step that can be undone.
fn App.step_to(edit self, take next: Study) {
  require next != @study

  @has_changed = true
  @past.push(Frozen.of(@study))
  @adopt(next)
}

pub fn App.undo(edit self) {
  claim if (old @past).last() is some(earlier) {
    identical(@study, earlier.value) and identical(@past, (old @past)[..old @past.size - 1])
  } else {
    identical(@study, old @study) and @past.is_empty()
  }

  if @past.pop() is some(earlier) {
    @adopt(earlier.value)
    @notice = "Undone."
  } else {
    @notice = "There's nothing to undo."
  }
}

// Every change to the study comes through here, so that what's worked out from it keeps up.
fn App.adopt(edit self, take next: Study) {
  @study = next
  @projection = @study.project()
  @sways = sway.measure(@study, @basis)
  @move(0, 0)
}
