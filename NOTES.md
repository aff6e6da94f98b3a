# Notes

## Open questions
- **May a train run early where passengers don't board?** The spec only forbids leaving a passenger
  stop early. We never predict an early time anywhere, so a train doesn't pass a station early either.
- **From when is a connection's allowed wait measured?** We measure it from the timetabled
  departure. A train that's already later than that isn't held any further.
- **May the library change a platform?** We assume not, since the service announces platforms. So
  trains can only overtake or cross where the timetable gives them different platforms.

## Rules that must always hold
1. No train is predicted to leave a passenger stop early.
2. Opposing trains are never predicted to share a single-track section.
3. A connection is held only within its allowed wait.
4. The causes of a delay add up to exactly its length in seconds.
5. No train is shown as late without a reason: with no incidents and no late reports, the forecast
   is the timetable.
6. Every train gets to the end of its journey. The forecast never sends trains into a gridlock.
