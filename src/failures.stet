// Going on after a step has failed, without losing its failure, and the refusals that commands
// share.
import error
import io
import system
import ./names { Name }

// Returns the step's failure, for a caller that has more to do before it passes that on.
pub fn failure_of<E>(step: fn() fails E) -> E? {
  step() catch e { return e }
  none
}

pub fn pass_on<E>(take failure: E?) fails E {
  if take failure is some(e) { fail e }
}

// Trouble in one title doesn't keep the others from their turns.
pub fn for_each_title(titles: [Name], work: fn(Name) fails io.Error | error.Error) {
  var problems = List<Text>()
  for title in titles {
    work(title) catch e { problems.push("{e}") }
  }

  fail_for(problems)
}

// Fails with all of the problems in one line, if there are any.
pub fn fail_for(problems: [Text]) {
  if not problems.is_empty() { fail error.other(system.unquoted_line(problems.join("; "))) }
}

pub fn no_such_story(name: Name) -> error.Error { error.other("there's no story {name}") }
pub fn no_such_title(title: Name) -> error.Error { error.other("the site has no title {title}") }
