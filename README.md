# embargo

Releases and withdraws stories that several titles share.
