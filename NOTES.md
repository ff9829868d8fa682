# Notes

## Open questions
- **Does a change to the links, or to what a customer uses, apply to the past?** We assume not. A replica that's added today doesn't erase last month's downtime. So a link that was recorded wrongly can't be mended for the past either.
- **Is a slow alternative a working one?** We assume so. The customer is told "slow", and slow time isn't downtime.
- **Should a customer hear of a failure that an alternative fully covers?** We assume not, since it doesn't touch them.

## Rules that must always hold
1. I'm never told that I'm down while a working alternative covers the failed component.
2. If an incident reaches a product that I use, in a region where I use it, I'm told.
3. No minute of my downtime is counted twice, however incidents overlap, and none is left out.
4. Once I've been shown an incident, I get its resolution and every correction.
5. My past downtime changes only when an engineer revises an incident, and then it follows the revision.
6. No other customer can see my account.
7. Only engineers and administrators post incidents, and only administrators change links, customers and users.
