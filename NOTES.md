# Notes

## Open questions about the spec
SPEC.md is a brief, so these are decisions for the owner to confirm.
- **What is an exposure allowance?** Here each category costs some points, and each reviewer may be handed so many points in any 24 hours. A case is paid for when it's handed out, whether or not it's answered, and practice cases cost the same as real ones.
- **What is an agreement threshold?** Here it's two numbers: the share of the weight that one verdict needs, and the least weight that has to be behind it. Without the second, any first verdict would be unanimous.
- **May a senior see the earlier verdicts?** Here they may not, since the spec says "no reviewer". Nor may someone who was promoted decide a report on which they already gave an opinion.

## Rules that must always hold
1. Nobody counts twice on one report.
2. Nobody sees another reviewer's verdict before answering.
3. Nobody is handed a case that would take them over their exposure allowance.
4. A report closes only when it meets its category's agreement threshold or a senior reviewer decides it, and then it stays as it was decided.
5. A verdict weighs what its reviewer's practice record has earned, and nothing in a reply marks a case as practice.
6. Nothing that the server has confirmed is lost, and no open report drops out of the queue.
