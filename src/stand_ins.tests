// Pictures that have stand-ins.
import server/scenarios { write_file }
import ./main
import ./newsroom { embargo, listing, succeed }

with scenarios

// Each of the pictures has this stand-in.
fn write_draft(folder: Str, files: Str, pictures: [Str], stand_in: Str, release: Str = "01T06:00") {
  license =
    "'from': '2098-03-01T00:00:00Z', 'until': '2098-04-01T00:00:00Z', 'stand_in': '{stand_in}'"
  licenses = pictures.map(picture => "'{picture}': \{{license}}").join(", ")
  plan = "\{'story': 'budget', 'files': [{files}], 'pictures': \{{licenses}}, "
    + "'titles': \{'herald': \{'embargo': '2098-03-{release}:00Z'}}}"
  write_file("{folder}/plan.json", plan.replace("'", `"`))
  write_file("{folder}/index.html", "{folder} index.html\n")
  for picture in pictures { write_file("{folder}/{picture}", "{folder} {picture}\n") }
}

test "submit and schedule copy a stand-in, and refuse one that's missing or elsewhere" {
  scenarios.run(main.main, autostart: false, () => {
    write_draft("preview", "'index.html'", ["minister.jpg", "box.jpg"], "logo.jpg")
    write_draft("lacking", "'index.html'", ["minister.jpg"], "crest.jpg")
    write_draft("outside", "'index.html'", ["minister.jpg"], "../preview/logo.jpg")
    write_draft("full", "'index.html', 'logo.jpg'", ["minister.jpg"], "logo.jpg", "03T12:30")
    for folder in ["preview", "full"] { write_file("{folder}/logo.jpg", "{folder} logo.jpg\n") }

    expect succeed("init herald") == "titles: herald\n"
    expect succeed("submit preview") == "budget: submitted revision 1\n"
    for (command, reason) in [
      ("submit lacking", "crest.jpg"),
      ("submit outside", "slash"),
      ("schedule lacking", "crest.jpg"),
    ] {
      refused = embargo(command)
      expect refused.exit_code == 1 and refused.stdout == "" and refused.stderr.contains(reason)
    }

    expect succeed("schedule full") == "budget: scheduled revision 2\n"
    expect succeed("catch-up") == ""
    expect succeed("status budget").lines() == [
      "herald/budget: embargoed until 2098-03-01T06:00:00Z",
      "herald/budget update: embargoed until 2098-03-03T12:30:00Z",
    ]
    expect listing("site/private/stories/budget/revisions")
      == "1 1/box.jpg 1/index.html 1/logo.jpg 1/minister.jpg "
        + "2 2/index.html 2/logo.jpg 2/minister.jpg"
  })
}
