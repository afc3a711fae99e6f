# Notes

## Rules that must always hold
1. Whatever the compass reads, my tilt and whether I'm at rest are what they would have been with no compass.
2. Gravity corrects my orientation only when the acceleration is near its expected strength. The value of any other acceleration leaves no trace in the filter, though that it was left out is remembered.
3. Every sample that I feed in is counted once, as accepted or as rejected.
4. A rejected sample leaves my orientation and bias untouched.
5. No reading, however wild, crashes the filter or leaves me with an orientation that isn't a rotation.
6. A bad timestamp or a disturbance that has passed doesn't lock the filter out for good. I may have to turn the device if it hasn't yet made a quarter turn in the Earth's field, or has spent longer in disturbances than in that field. Otherwise they never make me turn it again, or leave that field less used than before.
7. The learned bias never goes past the limit that I set.
8. Once the field is clean, ordinary compass noise doesn't keep my heading from coming back. (With a `heading_tolerance` that's within the noise, it can drift off again.)
9. A swing of the field that's plainly over the heading tolerance, and shorter than the recovery time, doesn't drag my heading. It stops here:
   - It begins once the compass has been used for `heading_time`, which by default is 6 s after the start. That time starts again whenever the heading is found afresh, after a jump in time or a saturated sample, or for a new field.
   - It covers the readings that are past the tolerance. A gradual swing drags the heading while it's within it, on the way out and on the way back.
   - With a noisy compass, "plainly" means that noise can't take a reading inside the tolerance, or make it point the same way as the clean field.
   - A swing's time counts from the reading before it. Two swings count as one unless the clean field between them ends the wait.
   - While the heading is wrong, it has the exceptions below.
10. It never says that it's at rest until `rest_time` has passed since the last accepted sample that I marked `moving`, or whose gravity was left out, or that was the first after a saturated one.
11. While it's at rest with no compass, my heading doesn't drift.
12. No reading at or past the `gyroscope_range` that I set ever turns my orientation or teaches my bias.
13. After a saturated sample, no step's `alignment` says that my tilt or heading is known until its reference has been used again.
14. A quarter turn in a clean field counts, however the device turned or rested before it, unless a wrong bias or saturation hides the turn itself. A bend may not count if it's short, the field is steep or the accelerometer reads low, within the limits that README.md gives.
15. A bend in a field that was never disturbed never makes me turn the device to get my compass back, even if the accelerometer reads up to 2% high. This allows README.md's limits for short bends, steep fields, an accelerometer that reads low and a push that can't be told from a high reading.
16. On a device that's parked, shaken, walked with or turned on the spot, an accelerometer that reads up to 2% high never lets in a plain disturbance that an exact one leaves out.

It's settled that rules 15 and 16 allow README.md's limits for hard shaking. Narrowing those would take the values of accelerations that are left out, and rule 2 stays.

## Other rules
### Samples and the bias
- The gyroscope's reading is taken as the mean rate since the last accepted sample. So the first sample turns nothing, and the one after a rejected or saturated sample covers its time too, unless that makes it a jump in time.
- Time that was lost to saturation or a jump adds nothing to the weight of a reference's reading, or to a field's time.
- Saturation is reported before a bad time, and `Filter.alignment()` is `:nothing` from the saturated sample itself.
- Whenever tilt or heading is found afresh, or for the first time, its reference's readings are averaged for `tilt_time` or `heading_time`, and teach no bias.
- An error of more than about 5 degrees teaches the bias no more than one of 5 degrees does. What the compass teaches is only ever applied about the vertical.
- A compass reading that's corrupt or all zeros doesn't count as a reading, so the next one stands for its time.

### Swings of north
- Readings point the same way if they're within `heading_tolerance` of their mean over about half a second. That's widened to about 6 degrees if it's less, and to five times the compass's usual change between readings. If that change is over the tolerance, it's seven times for a reading that's within the tolerance.
- A reading within `heading_tolerance` is left out while the mean of those that point its way is past it. One that's past it is used once that mean has been within it for 2 s.
- A wait starts again when its mean comes within half of the tolerance, or a reading jumps back inside it by more than noise would explain. A clean field does neither while the heading is wrong, so swings that point the same way add up then.
- A compass that's believed is followed until its mean is within half of the tolerance. The mean also has to stay within the tolerance for four times `heading_time` in two cases. One is a tolerance under about 6 degrees plus the compass's usual change, since a mended heading overshoots. The other is a mean that has gone on past half a turn, since a bias would carry it straight on. That one doesn't end its wait any sooner either.
- With a `heading_tolerance` under 15 degrees, and under twice that usual change, the mean is kept even while it agrees with the heading. So the first readings of a swing that's within noise of it are used. If the mean was never clear of the noise, agreeing doesn't start the wait again, but takes 4 s off it for each second.
- A swing that interrupts a disagreement pauses its count, and replaces it by lasting as long, and over a second. So when a swing that was believed ends, the clean field has to wait `recovery_time` too. A disagreement that no reading has joined for `recovery_time` gives way to whatever is interrupting it.
- A wait is paused during blips, and outlives them while their total is at most a second over a tenth of the time. So a swing that starts just after another has to wait up to a second longer, and one that's there for about nine tenths of the time can interrupt a heading that's being mended.
- Blips that point the way of a swing that was believed don't start the clean field's wait again, but are used until it's up. So the heading can get worse before it comes back.
- With a noisy compass, a blip that points almost the way of the clean field can be taken for it, and cost one more wait.
- While the heading is wrong, a swing or a blip that lands within `heading_tolerance` of it looks like a clean field. It's used, and may start the wait again. While the compass is being followed, a swing that takes over a second or so to build up is used too, but any other sudden one is left out.

### Learning and remembering fields
- A field counts as steady while its north stays within `heading_tolerance` of its mean, or within 15 degrees if that's more. That mean may drift by up to three times `max_bias`, and after the quarter turn only strength and dip count. In a push, a new field of another strength is steady while its dip and north only move gradually, and it's learned with its latest dip.
- A field that's being learned outlives about 0.3 s of stray readings in a row, if they're within twice the tolerances of it. A reading that passes for the old field is a stray too, unless it's nearer to the new one. So is one of a remembered field that could come back. Once it has held for a second, it also outlives strays that are further off, unless they pass for the old field. The field is only taken up on a reading that matches it.
- The wait of a field that needs no turn outlives blips as the heading's does, unless they pass for the expected field and are nearer to that. So a field that follows it starts its own wait up to a second late.
- A field is judged by the mean of its wait. So one that noise blurs with the field before it can take longer to come back.
- If all of a field's readings pass for the expected one, it isn't taken up until one doesn't. Its wait and its turn count from the first that's past nine tenths of a tolerance.
- Fields that are within half of each tolerance are the same field. Any further apart, each has its own time and turn, and a reading that passes for both is nearer to the one whose tolerances it's further inside.
- A field's time counts while it's expected, while it's remembered and readings are nearer to it than to the expected one, and during the wait in which it's learned. The expected field doesn't keep the time of another's wait, if that one is learned or has had its turn. A first field at the very edge of a tolerance gets the time of the clean readings that pass for it, so the clean field may have to catch up.
- A field whose wait was cut short after its quarter turn can come back like one that was replaced. The filter also keeps the time of the longest field that has had no turn, in case it gets one.
- A field that comes back, with a turn or without, has the strength and dip that it had before, unless that dip was learned in a push. It comes back however near the disturbances were, and even if most of its readings pass for the expected field.
- A first dip that gives way is replaced alone, and the expected strength stays. If the device also makes a quarter turn in the wait, the whole field is replaced.
- Learning a new field or a new dip, or taking a field back, finds the heading afresh, unless a quarter or more of its readings passed for the old one.
- A magnet that the device once turned beside for a few seconds is learned if it then parks there for longer than it has ever been in the Earth's field.

### Quarter turns
- The gyroscope and the compass needn't show a quarter turn between the same two ways that the device has lain. The compass's corrections of the heading aren't part of it.
- The compass always has to show all of it. In a new field the gyroscope does too. In the expected field it only has to show half, since its bias may hide some, or 80 degrees in a push.
- The compass has to show it both in its readings' mean over 30 ms and in their mean over about half a second, or else show 135 degrees. The longer mean doesn't count if the device was being pushed at both ends of the turn, harder than at some other time in that field. Outside a push, it doesn't count while north moves faster than 8 degrees a second and 1.4 times `max_bias`.
- A turn in the expected field has to be made in one stay. A stay ends after about a second of other fields or of a jump in north, or if over a third of its readings are strays. Readings that are nearer to a known field are strays too. A bias that drifts 15 degrees between readings also ends it, even one that the compass has taught.
- In a push, a stay goes on while the strength holds and the field's direction doesn't jump by 15 degrees.
- Unlike a jump in time, saturation doesn't itself end a field's wait or a stay. A lost turn that makes north jump ends them as any such jump does.

### Pushes
- A push is measured by its load. That's the size of the mean acceleration over `tilt_time`, or that size's mean over `bias_time` if it's more. Only samples whose gravity is used count. One push is harder than another if the difference could tip the estimate by half of `dip_tolerance`, or by 2.5 degrees if that's more. By default, that takes a load 0.4% heavier.
- A push only begins once gravity's corrections over about 5 s, or twice `tilt_time` if that's longer, add up to half of that angle. It lasts until its load could only tip the estimate by three quarters of that angle. Corrections in the first `tilt_time` don't count.
- The load is steady while it stays within 0.3% of its mean and no sample's gravity is left out. While it isn't, corrections that add up to the whole angle count as a push of twice their sum, whatever the load.
- The first load to be steady for a second is taken for what the accelerometer reads with no push, from `gravity` to 2% over. Until then, the whole 2% is assumed. A lighter one replaces it by holding for 5 s, and a heavier one for a minute. It's kept across saturation and a jump in time.
- Until the load has been steady or the estimate has been tipped, no change of load makes a dip give way.
- A dip that was learned in a push is confirmed gradually, while readings stay within half of each tolerance under a lighter one. If its field had a quarter turn, any dip of that strength can come in with no turn, until one has had a quarter turn and as much time. Their times aren't added.

### Rest
- A stretch of quiet samples is timed from its first. One that ends a stretch is the first of the next, unless it's marked or its gravity is left out. A jump in time or a saturated sample ends a stretch, and other rejected samples don't.
- A stretch's recent mean covers its latest 10 s. The mean rate over a second has to stay within 0.01 rad/s of the 10 s before that second, so that a turn can't hide by pulling the mean along.
- A stretch ends if the mean accelerations of its latest two seconds show tilting of 1 degree a second. That and the mean rate are looked at about ten times a second, from 2 s into a stretch, so either may take 2 s to notice.
- A rest's bias counts its wait, but not its stretch's first or last second. That same mean rate is held against `max_bias`, and against what rests have taught. If it passes either during a rest, the rest ends and the stretch goes on.
- A slow turn has to last a minute or `rest_time`, whichever is longer, and not their sum. What gravity and the compass teach between rests doesn't change which stretches are slow turns.
- Only a turn that the rest held back is made up. So a rest of under a second makes up less, and what the heading drifted during the wait isn't undone. A rest that a jump in time ends makes up nothing, and one that saturation ends is made up by the next accepted sample.
- During a rest, gravity's corrections never add up to a turn about the vertical, even under a vibration that goes round in a circle.
