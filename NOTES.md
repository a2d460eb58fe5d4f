# Notes

## Open questions about the spec
- **A child is marked present, and then absent.** The spec says that a child who was marked present is never listed, so the earlier mark wins. The cost is that a mistaken "present", or a child who leaves at noon, sends nothing home.
- **A brother or sister is marked absent after the notice has gone.** The spec allows one notice, but a missing child mustn't go unreported. So the attendance officer gets a *follow-up*, and an *all-clear* if that child then turns up. Neither is a correction, since the household was told nothing.
- **How long does "one notice per household" last?** It's taken to mean one for each school day.
- **Do schools share student numbers?** They're taken not to. A child is known by school and student number within a household, so one school's mark never cancels another's.

## Rules that must always hold
1. We get at most one notice a day, and it names all of our children who are missing when it's sealed.
2. A child who was marked present, late or excused before the notice was sealed is never listed as absent.
3. A child who turns up after being listed gets exactly one correction. No other child gets one.
4. Importing the same marks again sends nothing new.
5. No absence is reported before it has had time to settle, and none that still stands goes unreported.
6. All of that holds however many imports and senders run at once, and if any is killed or the power fails.
