// Going on after a step has failed, without losing its failure.
import error
import io
import system
import ./names { Name }

// Trouble in one title doesn't keep the others from their turns.
pub fn for_each_title(titles: [Name], work: fn(Name) fails io.Error | error.Error) {
  var problems = List<Text>()
  for title in titles {
    work(title) catch e { problems.push("{e}") }
  }

  fail_for(problems)
}

pub fn fail_for(problems: [Text]) {
  if not problems.is_empty() { fail error.other(system.unquoted_line(problems.join("; "))) }
}
