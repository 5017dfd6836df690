# Notes

## Open questions

- **What does a pointer log look like?** SPEC.md names no format, so the program reads a plain text
  format of its own. A recorder's output has to be converted to it.
- **May a recommendation block anything?** SPEC.md asks for settings "without blocking deliberate
  clicks", and also for a list of the actions that would be blocked. A click or double-click from
  practice is never blocked. A drag, or an action that's only guessed, may be, if the score still
  rises, and it's then listed.
- **What is the score?** SPEC.md doesn't say. An attempt earns 3 points if it works the first time,
  2 if it works on a retry and none if it never works. So one blocked action costs as much as three
  retries.

## Rules that must always hold

1. Every button press belongs to exactly one attempt.
2. What he was asked to do in practice is what he meant, whatever the presses look like.
3. The recommended settings never score worse on the recorded attempts than the current ones.
4. Every deliberate action that the recommended settings would block is listed.
5. Guesses can't outvote practice: the recommended settings never score worse on the practice alone,
   and never block a click or double-click that worked in it.
6. A log that can't be understood is refused, and no advice is given from a part of it.
