# Notes

## Open questions
The spec is a brief, so these were decided without the owner.

- **What do the planners' files look like?** No format is given. The command reads the plain text that README.md describes.
- **Which language do passengers read?** The railway is Dutch, but the spec is in English, and so are the footnotes.
- **How does length weigh against exceptions?** A character costs 1, and an exception costs 5 more.
- **How long is "year-long"?** A timetable year has 52 or 53 weeks, so a period may have up to 371 days.

## Rules that must always hold
1. A footnote, read back, gives exactly the dates on which its train runs.
2. Trains with the same dates share a symbol, and trains with different dates never do.
3. A footnote never scores worse than simply listing its dates.
4. Every train gets one footnote, and none of its dates is silently dropped.
5. The weekdays and months in a footnote are those of the real calendar.
