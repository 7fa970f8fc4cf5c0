# Notes

## Open questions
- **What if the title with the head start never publishes,** because the story was withdrawn there or expired first? The others keep waiting, since an early release can't be undone. The publisher reports it, and a new plan without the head start frees them.
- **Does a story run without a picture that isn't licensed?** It does. Only the picture is held back or taken down, and the story's text isn't rewritten.
- **Can a withdrawal be undone?** No, not even by submitting the story again. To run it after all, submit it under a new name.
- **Does downtime count toward a head start that has begun?** It does, since the story stays in its public folder meanwhile.

## Rules that must always hold
1. Nothing of a story enters a title's public folder before that title's embargo, not even a temporary file.
2. A withdrawn story never appears again, even if it was withdrawn while the publisher was down.
3. The title with the head start gets all of it, counted from when it really published.
4. A picture is only put up during its license, and comes down when that ends.
5. After downtime, what has expired comes down before anything goes up.
6. Whatever may be public does get published, whole, and its delay is reported.
