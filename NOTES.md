# Notes

## Open questions
- **May an include entry bring back what an exclude entry matches?** On GitHub it may. SPEC.md says
  that no expansion ever contains such a combination, so here the exclude wins, and GitHub can run
  a job that this program doesn't list.
- **Which format are the pipeline files in?** SPEC.md doesn't say. Its words are those of GitHub
  Actions, so they're read as its YAML, with a matrix at `jobs.NAME.strategy.matrix`.
- **Are equal combinations in two matrices one job?** Here they aren't. Each matrix is compared
  with its own past, so dropping Windows from `test` shows even while `build` still has it.

## Rules that must always hold
1. Reordering axes, or the values within an axis, never reports a change.
2. No expansion contains a combination that an exclude entry matches.
3. The added and removed lists never share a job, and applying them to the previous expansion gives
   exactly the new one.
4. Renaming a file without changing its contents reports nothing added or removed.
5. A file that fails to parse is reported with its line, and its previous expansion is kept until
   it parses again.
6. Every save is noticed, and a save that's still under way is never reported as lost jobs.
