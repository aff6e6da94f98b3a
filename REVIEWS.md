# Reviews

## 2027-01-08, at e45cd3a

I called the built library from Rust, on 124,000 random railways of up to 80 trains (3.2 million
forecasts). They had single track, loops, reversals, connections, turnarounds, spare carriages and
cancellations. Reports came from the forecast and from a separate simulator, and were complete, lost
or early. I also tried odd names, the end of the clock, and the large railway with closures, silent
trains and feed outages. Nothing panicked or hung, and I found no fault in cancelling.

Below, stations lie in the order A, B, C. Track is double unless given, headways are 60 s and platform
gaps 30 s. "B1 330 360" is a passenger stop at platform 1 of B, arriving at 330 and leaving at 360.
Minimum runs are as timetabled, minimum stops are 30 s (0 for a stop of no length), and priorities are
1 unless given. It's 0, with no reports, unless given.

### Bugs, worst first

**1. A train is predicted into a platform where carriages stand.**

- P: B2 900 930, C1 1170 1200. It forms V: C1 1260 1290, B2 1590 1620, A1 1800 1830.
- Q: B1 0 30, A1 270 300. It forms W: A1 360 390, B2 510 540, C1 840 870.
- X: B2 1680 1980, A2 2220 2250.
- Both minimum turns are 60 s. "door" holds P's departure at C until 4080, and "crew" holds Q's coming
  to its platform until 3300.

Right: P's carriages occupy C1 from their arrival until V leaves, so W can't be there in between (rule
10 in NOTES.md). No report forces a siding. V can leave at 4140 and W arrive at 4170, which is the
forecast if X, which finishes on time long before, is cancelled.

Seen: P arrives at C1 at 1170, **W is at C1 from 4110 to 4140**, and V comes at 4170 and leaves at 4200,
with 60 s from "crew" for waiting for W. With "door" from 1200 and "crew" from 0, in steps of 60 s below
7200, W comes between them in 2,801 of 12,000 forecasts. Three of 24,000 random railways of 15 or 30
trains broke the rule, and none of 40 days of breakdowns on the large one.

**2. One lost arrival at a single-track terminus gets the whole forecast refused.**

- The track is single. P: A1 0 30, B1 330 360. It forms V: B1 570 600, A2 900 930, with a turn of 180 s.
- It's 580. P is reported leaving A at 30, and V at its platform at 570. P's arrival report was lost.

Right: a forecast. Both trains are on time, and README.md said that a lost arrival doesn't get the
reports refused, and that this one passes for spare carriages. The reports are accepted without V's, and
again once V is reported leaving.

Seen: `Gridlock("V")`. On `region::with_turnarounds(Berth::Platform)`, report a punctual day up to 61380,
apart from the last call of "M57 branch down 57780". That's refused too, after 2 s, so no train has a
forecast. So were all 8 other such cases that I tried. The owner may have to say where P is, since
NOTES.md lets only an opposing train's entry show an arrival, and so leaves P facing V.

**3. A chain says that a train followed one that it shares no track with.**

- D: C3 690 750, B1 870 930.
- P: C3 840 870, B2 1050 1080, A1 1320 1320. It forms V, with a turn of 0 s.
- V, priority 10: A1 1380 1440, B2 1530 1530, C2 1650 1680.
- S: B1 1260 1290, C3 1410 1470. T: B3 1770 1800, C1 1980 2040. U: C1 2100 2130, B3 2310 2340.
- It's 1680. D is reported at C at 690, and S at B at 1260. "door" holds D's departure from C until 2400.

Right: `following` means that the other train "was ahead of it on the line" (forecast.stet). D runs the
other way on the other line, at other platforms, so no such link can join it to T. T could in fact keep
its timetable, though README.md allows for that loss.

Seen: T reaches C at 2160, 180 s late from "door". Its chain is **T follows D at C**, and then T loses
its turn to U.

**4. A connection is listed as held when the train is already later than its allowed wait.**

- P: A1 0 30, B1 330 360. It forms V: B1 900 930, A2 1230 1260, with a turn of 600 s.
- F: C1 500 530, B2 830 860. It feeds V at B, with a transfer of 60 s and an allowed wait of 120 s.
- "door" holds P's departure from A until 530, and "signal" holds F's from C until 630.

Right: `made`. Passengers are aboard at 990, and V's carriages aren't ready until 1430. NOTES.md counts
that as delay that V brought with it, and says that a train that's already so late isn't held. It's
`made` if a door fault on V itself lasts until 1430.

Seen: `held(60)`, although V leaves at 1430 with all 500 s from "door". The times are right.

### For the owner to decide

I saw each of these. README.md or NOTES.md allows them, or doesn't rule them out.

- **Is 4 to 5 GB acceptable for one call?** The Rust test `every_report_is_a_little_late` takes 1 s and
  700 MB, which README.md gives as the worst. With turnarounds it takes 6 s, and 2.9 GB by sidings or
  3.9 GB at platforms. With its incidents kept in the list, the process reached 5.1 GB.
- **Should a train wait 40 minutes more than it needs to?** On the large railway with turnarounds at
  platforms, report a punctual day up to 52380, apart from "M12 branch down 51780". It's forecast to
  leave at 55525. With that forecast coming true, the answer is 53125 at 52500, and 54325 at 53400.
  Leaving at 53125 nearly halves the day's total delay.
- **Should a train whose last arrival was lost block the line?** Take bug 2 on double track, with V's
  departure held until 3000. Q (A1 200 230, B2 530 560), reported leaving A at 400, reaches its empty
  platform at 3090. It's behind P, which waits outside for its own carriages to leave.
- **Should carriages pass over a cancelled round trip?** P forms V, V forms W, and W forms X back at
  P's terminus. To cancel V and W, X has to be named for spare carriages. It's then shown leaving on
  time at 1800, though P, whose carriages it would really use, arrives at 5300.
- **Should a connection that's surely missed be `unknown`?** It is if the onward train's departure has
  no report, even when that's reported at its next station and the feeder has yet to set out.
- **Should a lost departure refuse the forecast?** About 1 in 30,000 times that I dropped one report from
  a day that could finish, the rest were refused. The three that I read had lost a departure, and gave
  `Gridlock`.
- **Is 40 s acceptable without turnarounds?** README.md gives 4 to 7 s for a day on which nothing set
  out. It's 40 s if every second main-line train starts and ends at another platform.
- Two of README.md's limits are as it says: a 60 s hold ran a train into an hour's closure further on,
  and an opposing train's entry hid one that had no arrival report.

## 2027-01-08, at 51fba8e

I looked where the review above didn't, again from Rust. On 50,000 random railways I compared each
forecast with those made as it came true, with one incident fewer, and with the timetable's lists
reversed. I forecast 1.8 million situations alone and beside unconnected lines. I also tried a metro, a
ring run for 17 laps, long single lines, a hub with 132 connections every 15 minutes, incidents with no
end, Unix times, quiet days with early and missing reports, numbers out of range, four threads on one
`Railway`, and 600 calls in a row. Nothing panicked, leaked or took over 4 s.

The cases are written as above. The four bugs above are still open.

### More bugs, worst first

**5. Three trains in a tangle spoil the forecast for a whole railway that they never touch.**

- Stations lie in the order A, B, C, D. The track is single from A to C.
- P: C1 900 930, B1 1230 1260, A1 1560 1590, B1 1890 1920, C1 2220 2250.
- Q: D1 0 30, C1 330 360, B1 660 690, A1 990 1020. R: C1 1290 1320, B1 1620 1650.
- It's 1400. P is reported at C at 900 and 930, Q at D at 0 and 1300, and R at C at 1290 and 1320.
- Add `region::timetable()`, which shares no station with them, with complete and punctual reports. Move
  the three trains' times and reports later, so that it's 21600 or 25680.

Right: the two forecasts that they get apart. Q waits outside C for P to come back, and gets in at 2450
before the move. The large railway keeps its timetable. NOTES.md allows a refusal only for "a very large
tangle", and the large railway has none.

Seen: at 21600, **`Gridlock("P")`**, so no train has a forecast. At 25680 there's a forecast, in which
**179 trains of the large railway are late**, by up to 3540 s, with unexplained origins. Of 60 times of
day, 1020 s apart, 48 were refused, 12 had 26 to 205 such trains, and none was right. Seven separate
single lines, each with two punctual trains on their way to cross, are enough for the refusal. Such tangles
are rare: 17 in a million random situations with reversals and loops, and none in 800,000 without.

**6. A wait behind another train turns into unexplained time as it happens.**

- P: A1 0 30, B1 330 360. Q: A2 600 630, B1 930 960.
- "door" holds P's departure from A until 900, and "motor" holds Q's arrival at B until 3000.
- Q is reported at A at 600 and 630, and P at 0 and 900.

Right: P is stuck behind Q, and reaches B at 3060 with 870 s from "door" and 1860 s from "motor". That's
the answer when it's 900, and later too if Q uses B2. NOTES.md leaves a wait unexplained if the train's
known delay wouldn't have put it in the other's way, but "door" is what put P behind Q.

Seen: when it's 2400, 1200 s are unexplained. Once both trains are reported at B, exactly as forecast,
**all 1860 s are unexplained, and "motor" isn't among P's causes.**

One incident can do it too. Take P, with E (A2 200 230, B2 530 560) and F (A3 400 430, B3 730 760), both
of priority 3, and "wind" closing the section from 0 until 900. E leaves at 900, F at 960 and P at 1020,
all from "wind". Once that's reported, 120 s of P's delay are unexplained. Without F, none is.

**7. A fault of 1 s keeps a train outside an empty platform for 25 minutes, and is blamed for it all.**

- P: A1 0 30, B1 330 360, C1 660 690. Q: C2 1470 1500, B1 1800 1830, A1 2130 2160.
- "door" holds P's departure from A until 31, and "crew" holds its departure from B until 3600.

Right: P reaches B at 331, and Q waits for it, as it does without "door". NOTES.md says that a train isn't
kept back outside a station unless it's so late that it would give way there anyway. If P is to be kept
back, then that's for "crew".

Seen: **P reaches B at 1860, with 1530 s from "door"**, by a turn lost to Q. It still has those 1530 s
when it leaves at 3600, which "crew" alone would have made it do. When it's 1500, with punctual reports of
Q and P's own from A, P still arrives at 1860, and 1529 s are unexplained.

### More for the owner to decide

README.md gives both of these as limits. Each takes only three trains and one incident.

- **Should a punctual express be shown late for no reason?** P: A2 0 30, B2 270 300, C1 540 570. Q: A1 180
  210, B1 480 510. X, priority 10: B1 390 420, C1 690 720. "crew" holds P's coming to its platform until
  270, and Q and X are forecast on time. When it's 210, with Q reported at A as forecast, X is 150 s late
  and unexplained, and P is 90 s later than before. So passengers would be told of a needless delay.
- **Should a train with a clear run wait, and miss its connection anyway?** P: A1 510 600, B1 810 840, C2
  990 1020, held from reaching B until 2790. Q (A1 2040 2070, B3 2310 2340) is stuck behind it, and feeds
  O (B3 2550 2580, C2 2730 3060), with a transfer of 30 s and an allowed wait of 240 s. O is forecast to
  leave at 2880, behind P and without Q's passengers. When it's 2550, with reports as forecast, O leaves
  on time.
