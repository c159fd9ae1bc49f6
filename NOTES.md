# Notes

## Open questions
- The spec doesn't say whether an archive is saved. It lives in memory, and has no file format. A
  program keeps its own records, and builds the archive from them when it starts.
- "Players' figures" is read as their figures in one innings. Careers aren't added up.
- "Each partnership between dismissals" is read strictly: when a batter retires hurt, the
  partnership goes on, and has three batters or more.

## Rules that must always hold
1. The batters' runs plus the extras equal the team's total, at every ball.
2. A wide or a no-ball adds its runs and doesn't advance the over. An over is six legal balls.
3. A milestone is credited to the first delivery that reaches or passes it.
4. The score and the figures at any ball are what I'd get by replaying the innings up to it.
5. Every run belongs to exactly one partnership, and a partnership ends only at a dismissal.
6. Every delivery reads back as I recorded it, and an innings that's refused changes nothing.
7. A commoner outcome never takes more bits than a rarer one.
