# Notes

## Open questions about the spec
- **Which rescue is wanted, when several would work?** The spec doesn't price extra hours. The program asks for the fewest extra minutes, and treats every minute alike: nights, weekends and holidays cost the same, and there's no minimum call-out.
- **By when must the protocol "still finish"?** The spec gives no deadline. The lab's calendar covers a range of days, and the whole protocol has to lie inside it, since nothing is known of staff or downtime beyond it.
- **Does a machine run need someone to start or unload it?** The program assumes not. If it does, make that a hands-on step with no wait between it and the run.
- **Is a night shift worked next to a holiday?** The program takes the safer reading: nobody works at any time on a holiday, and a shift that would begin on one isn't worked at all.
- **May a time be given by another place's clock?** The program refuses an offset that the lab's clock doesn't have at that time, since a wrong one would move downtime unseen. UTC with a `Z` is accepted. The alternative is to take every offset at its word.
- **Should a length that's under a microsecond past a whole minute be refused?** The program rounds it down, so `1m1ns` is a minute, and so a spreadsheet's `0.1666666666666667h` is ten. Refusing these would take a parser of our own.

## Rules that must always hold
1. No bench work is planned for a minute when nobody is there.
2. No step uses an instrument while it's down, however many extra hours are paid for.
3. No sample waits a minute less or a minute more than its limits allow, even when the clocks change.
4. Every start that I'm offered can be finished, and every start that can be finished is offered.
5. The timetable begins when I chose, and a step is delayed only when no valid timetable has it sooner.
6. The extra hours that I'm shown do rescue my start, and no fewer minutes would.

## Other rules
- A shift's edge that the clocks skip falls at the moment they jump, and one that they repeat falls at its first occurrence.
- A time that isn't on a whole minute of UTC is refused, and so are days on which the zone's offset had seconds in it, as some did before 1973.
- Each zone's rules are built into the program, so it has to be rebuilt with newer ones if the lab's country changes its clock law.
- A rescue keeps the chosen start. Of the cheapest timetables it shows the earliest, even if that calls someone in at night, or waits weeks for a cheaper day where a wait is unlimited.
- Downtime only stops steps. A wait may cross it.
- One run is planned at a time: any staffed minute is enough for any step, and an instrument that's booked for other work has to be listed as down.
- A start outside the calendar's days is a mistake in the input, and not an unworkable start.
- A name that a file's format doesn't have is refused, and so is a shift that begins and ends at the same time.
