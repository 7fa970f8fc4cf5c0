const full_plan = `{"story": "budget", "files": ["index.html"], `
  + `"pictures": {"a.jpg": {"from": "2027-03-01T00:00:00Z", "until": "2027-04-01T00:00:00Z"}}, `
  + `"titles": {"herald": {"embargo": "2027-03-01T11:00:00+01:00"}, `
  + `"post": {"embargo": "2027-03-01T10:00:00Z", "expires": "2027-03-02T10:00:00Z"}}, `
  + `"head_start": {"title": "herald", "length": "1h30m"}}`

test "a plan is read, with its time zones" {
  plan = parse(full_plan)
  expect plan.all_files() == ["index.html", "a.jpg"]
  expect plan.titles["herald"].embargo == plan.titles["post"].embargo
  expect plan.head_start?.length.duration() == 90m
}

table Mistake       | right: Str                                 | wrong: Str {
  no_files          | `["index.html"]`                           | `[]`
  file_twice        | `["index.html"]`                           | `["a", "a"]`
  picture_as_file   | `index.html`                               | `a.jpg`
  file_elsewhere    | `index.html`                               | `../secret`
  picture_elsewhere | `a.jpg`                                    | `../a.jpg`
  title_elsewhere   | `"post"`                                   | `"../private"`
  title_twice       | `"post"`                                   | `"herald"`
  no_embargo        | `{"embargo": "2027-03-01T11:00:00+01:00"}` | `{}`
  no_time_zone      | `+01:00`                                   | ""
  misspelled        | `expires`                                  | `expiry`
  expires_at_once   | `03-02T10`                                 | `03-01T10`
  empty_license     | `04-01T00`                                 | `03-01T00`
  own_stand_in      | `"until"`                                  | `"stand_in": "a.jpg", "until"`
  hidden_stand_in   | `"until"`                                  | `"stand_in": ".logo", "until"`
  empty_stand_in    | `"until"`                                  | `"stand_in": "", "until"`
  unknown_lead      | `"title": "herald"`                        | `"title": "sun"`
  negative_length   | `1h30m`                                    | `-1h`
}

test "a plan with a mistake is refused" {
  mistake = each(Mistake.all)
  expect parse(full_plan.replace(mistake.right, mistake.wrong)) fails json.Error { .. }
}

expect parse(`{"story": "a", "files": ["a"], "titles": {}}`) fails json.Error { .. }
