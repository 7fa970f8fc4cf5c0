// A mark is only found by its name, so a change to these would undo withdrawals.
expect withdrawal_mark_path("budget", :every_title)
  == "private/withdrawn.budget.2261d884004d88f2b511ad453e07a744"

expect withdrawal_mark_path("budget", :title("post"))
  == "private/withdrawn.budget.ca53f786faad829c53ec614039a44bd1"

expect title_mark_path("budget", "post") == "private/named.budget.ca53f786faad829c53ec614039a44bd1"
