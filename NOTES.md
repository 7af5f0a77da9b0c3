# Notes

## Open questions
- **Is "at the time" when a run was made, or when it was logged?** Taken as when it was made. A run may say when it started, and is judged by the cavities that were open then.
- **Does "nearest their limits" mean fewest shots left, or the largest share used?** Taken as fewest shots left. Releases don't move a mold down the list, since they don't undo wear.
- **Who blocks a cavity?** Taken as the toolroom alone, since an operator who could would be able to hide missing parts.

## Rules that must always hold
1. A run is accepted only if its good parts plus its scrap equal its shots times the cavities that were open when it ran, and nothing recorded later makes that untrue.
2. No run takes a mold past its limit unless releases cover all of the excess, even when two operators submit at once.
3. Maintenance resets the count toward the limit, and never erases lifetime shots.
4. Only the toolroom sets a limit, records maintenance or grants a release. An operator can't make room under a limit.
5. A run that's sent again under the same idempotency key is counted once, and a refused run isn't counted at all.
6. A mistake stays on record, with who voided it, when and why, and no longer counts.
