# Notes

## Rules that must always hold
1. Whatever the compass reads, my tilt and whether I'm at rest are what they would have been with no compass.
2. Gravity corrects my orientation only when the acceleration is near its expected strength. The value of any other acceleration leaves no trace in the filter, though that it was left out is remembered.
3. Every sample that I feed in is counted once, as accepted or as rejected.
4. A rejected sample leaves my orientation and bias untouched.
5. No reading, however wild, crashes the filter or leaves me with an orientation that isn't a rotation.
6. A bad timestamp or a disturbance that has passed doesn't lock the filter out for good. (If the device hasn't yet made a quarter turn in the Earth's field, or has spent longer in a disturbance, I may have to turn it.)
7. The learned bias never goes past the limit that I set.
8. Once the field is clean, ordinary compass noise doesn't keep my heading from coming back. (With a `heading_tolerance` that's within the noise, it can drift off again.)
9. A swing of the field that's plainly over the heading tolerance, and shorter than the recovery time, doesn't drag my heading. It stops here:
   - It begins once the compass has been used for `heading_time`, which by default is 6 s after the start. That time starts again whenever the heading is found afresh, after a jump in time or a saturated sample, or for a new field.
   - It covers the readings that are past the tolerance. A gradual swing drags the heading while it's within it, on the way out and on the way back.
   - With a noisy compass, "plainly" means that noise can't take a reading inside the tolerance, or make it point the same way as the clean field.
   - A swing's time counts from the reading before it. Two swings count as one unless the clean field between them ends the wait.
   - While the heading is wrong, it has the exceptions below.
10. Once my device has made a quarter turn in the Earth's field, disturbances that add up to less than my time in that field never make me turn it again, or leave that field less used than before.
11. It never says that it's at rest until `rest_time` has passed since the last accepted sample that I marked `moving`, or whose gravity was left out, or that was the first after a saturated one.
12. While it's at rest with no compass, my heading doesn't drift.
13. No reading at or past the `gyroscope_range` that I set ever turns my orientation or teaches my bias.
14. After a saturated sample, no step's `alignment` says that my tilt or heading is known until its reference has been used again.
15. A quarter turn in a clean field counts, however the device turned or rested before it, unless a wrong bias or saturation hides the turn itself. A bend may not count if it's short, the field is steep or the accelerometer reads low, within the limits that README.md gives.
16. A bend in a field that was never disturbed never makes me turn the device to get my compass back, even if the accelerometer reads up to 2% high. This allows README.md's limits for short bends, steep fields, an accelerometer that reads low and a push that can't be told from a high reading.
17. On a device that's parked, shaken, walked with or turned on the spot, an accelerometer that reads up to 2% high never lets in a plain disturbance that an exact one leaves out.

Rules 16 and 17 allow README.md's limits for hard shaking. Narrowing those would take the values of accelerations that are left out, and rule 2, which is proved, stays.

## Other rules
- The compass doesn't reach tilt even through the bias. What it teaches is only ever applied about the vertical.
- A disturbed reference doesn't reject its sample. The gyroscope's turn is applied, and only that correction is left out.
- The acceleration's strength is the only test of gravity.
- An error of more than about 5 degrees teaches the bias no more than one of 5 degrees does.
- For its first `tilt_time` or `heading_time`, a reference's readings are averaged. That reference teaches nothing then, and no compass reading is left out as `:wrong_heading`.
- Readings point the same way if they're within `heading_tolerance` of their mean. That's widened to about 6 degrees if it's less, and to five times the compass's usual change between readings. If that change is over the tolerance, it's seven times for a reading that's within the tolerance.
- A reading within `heading_tolerance` is left out while the mean of those that point its way is past it. One that's past it is used once that mean has been within it for 2 s.
- With a `heading_tolerance` under 15 degrees, and under twice that usual change, the mean is kept even while it agrees with the heading. So the first readings of a swing that's within noise of it are used. If the mean was never clear of the noise, agreeing doesn't start the wait again, but takes 4 s off it for each second.
- A swing that interrupts a disagreement pauses its count, and replaces it by lasting as long, and over a second. So when a swing that was believed ends, the clean field has to wait `recovery_time` too. A disagreement that no reading has joined for `recovery_time` gives way to whatever is interrupting it.
- A wait outlives blips while none is over a second, and their total is at most a second over a tenth of the time. The wait is paused during them. So a swing that starts just after another has to wait up to a second longer.
- Blips that point the way of a swing that was believed are still used until the clean field's wait is up, so the heading can get worse before it comes back.
- With a noisy compass, a blip that points almost the way of the clean field can be taken for it, and cost one more wait.
- With a `heading_tolerance` under about 6 degrees plus the compass's usual change between readings, a compass that's believed is followed until its mean has also been within the tolerance for four times `heading_time`, since a mended heading overshoots.
- A mean that has gone on past half a turn doesn't end its wait, or stop being followed, by coming back from the other side. It has to stay within the tolerance for four times `heading_time`, since a bias would carry it straight on.
- While the heading is wrong, a swing that lands within `heading_tolerance` of it looks like a clean field, and is used. While the compass is being followed, so is a swing that takes over a second or so to build up.
- A field counts as steady while its north stays within `heading_tolerance` of its mean, or within 15 degrees if that's more. That mean may drift by up to three times `max_bias`, and after the quarter turn only strength and dip count.
- The quarter turn that confirms a new field has to show in both the gyroscope and the compass, so one that an unlearned bias cancels doesn't count. Each may show it between any two ways that the device has lain there. The compass's corrections of the heading aren't part of it.
- If the device was being pushed at both ends of a turn, harder than at some other time in that field, the compass has to show 135 degrees of it.
- Otherwise, the compass has to show a turn both in its readings' mean over 30 ms and in their mean over about half a second. Outside a push, the longer mean doesn't count while north moves faster than 8 degrees a second and 1.4 times `max_bias`, so the compass then has to show 135 degrees too.
- A field that's being learned outlives about 0.3 s of stray readings in a row, if they're within twice the tolerances of it. A reading that passes for the old field is a stray too, unless it's nearer to the new one. So is one of a remembered field that could come back. Once it has held for a second, it also outlives strays that are further off, unless they pass for the old field. The field is only taken up on a reading that matches it.
- A quarter turn in the expected field is measured between any two ways that the device has lain there. The compass has to show all of it, and the gyroscope half, since its bias may hide some. So on a drifting gyroscope, a field that swings a quarter turn gradually passes for one.
- That turn has to be made in one stay. A stay ends after about a second of other fields or of a jump in north, or if over a third of its readings are strays. Readings that are nearer to a known field are strays too. A bias that drifts 15 degrees between readings also ends it, even one that the compass has taught.
- In a push, a stay goes on while the strength holds and the field's direction doesn't jump by 15 degrees, and the gyroscope has to show 80 degrees of its turn. The time and the turn count for a field of that strength, whatever the dip.
- In a push, a new field of another strength counts as steady while its dip and north only move gradually, and it's learned with its latest dip.
- Fields that are within half of each tolerance are the same field. Any further apart, each has its own time and turn, and a reading that passes for both is nearer to the one whose tolerances it's further inside.
- A field's time counts while it's expected, while it's remembered and readings are nearer to it than to the expected one, and during the wait in which it's learned. The expected field doesn't keep the time of another's wait, if that one is learned or has had its turn. Besides the one that can come back, the filter keeps the time of the longest field that has had no turn, in case it gets one.
- The wait of a field that needs no turn outlives blips as the heading's does, unless they pass for the expected field and are nearer to that. So a field that follows it starts its own wait up to a second late.
- A field is judged by the mean of its wait. So one that noise blurs with the field before it can take longer to come back.
- A field that comes back, with a turn or without, has the strength and dip that it had before, unless that dip was learned in a push.
- A first field at the very edge of a tolerance gets the time of the clean readings that pass for it. So the clean field may have to catch up with it before it comes back.
- If all of a field's readings pass for the expected one, it isn't taken up until one doesn't. Its wait and its turn count from the first that's past nine tenths of a tolerance.
- A provisional dip is replaced alone, and the expected strength stays. If the device also makes a quarter turn in the wait, the whole field is replaced.
- A push is measured by the strength of the mean acceleration over `tilt_time`, or by that strength's mean over `bias_time` if it's more. Only samples whose gravity is used count. One push is harder than another if the difference could tip the estimate by half of `dip_tolerance`, or by 2.5 degrees if that's more.
- A push only begins once gravity's corrections over about 5 s, or twice `tilt_time` if that's longer, add up to half of that angle. It lasts until its strength could only tip the estimate by three quarters of that angle. Corrections in the first `tilt_time` don't count.
- While the strength isn't steady, corrections that add up to the whole angle count as a push of twice their sum, whatever the strength.
- The strength is steady while it stays within 0.3% of its mean and no sample's gravity is left out. The first to hold for a second is what the accelerometer reads with no push. A lighter one replaces it by holding for 5 s, and a heavier one for a minute. It's kept across saturation and a jump in time.
- Until the strength has been steady or the estimate has been tipped, no change of strength makes a dip give way.
- A dip that was learned in a push is confirmed gradually, while readings stay within half of each tolerance under a lighter one. If its field had a quarter turn, any dip of that strength can come in with no turn, until one has had a quarter turn and as much time. Their times aren't added.
- Learning a new field or a new dip, or taking a field back, finds the heading afresh, unless a quarter or more of its readings passed for the old one.
- A compass reading stands for the time since the last one, up to a second, or up to `max_gap` if that's longer. So a slower compass corrects more slowly than `heading_time` says. One that's corrupt or all zeros doesn't count as a reading.
- The gyroscope's reading is taken as the mean rate since the last accepted sample, so the first sample turns nothing, and the one after a rejected sample covers its time too.
- After a saturated sample, only the gyroscope's reading covers the time that was missed. As with a jump in time, it adds nothing to the weight of a reference's reading, or to a field's time.
- `Filter.alignment()` is `:nothing` from the saturated sample itself.
- Unlike a jump in time, saturation doesn't itself end a field's wait or a stay, so a glitch doesn't undo a quarter turn or keep a field from coming back. A lost turn that makes north jump ends them as any such jump does.
- A stretch's time counts from its first sample. One that ends a stretch is the first of the next, unless it's marked or its gravity is left out.
- A stretch's recent mean covers its latest 10 s. The mean rate over a second is compared with the 10 s before that second, so that a turn can't hide by pulling the mean along.
- Tilting is measured between the mean accelerations of the latest two seconds. That and the mean rate are looked at about ten times a second, from 2 s into a stretch.
- The mean rate that's held against `max_bias`, and against what rests have taught, is the one that the stretch would teach. If it passes either during a rest, the rest ends and the stretch goes on.
- A slow turn has to last a minute or `rest_time`, whichever is longer, and not their sum.
- What rests have taught is kept apart from the bias, so what gravity and the compass teach between rests doesn't change which stretches are slow turns.
- Only a turn that the rest held back is made up, so a rest of under a second makes up less. A rest that a jump in time ends makes up nothing.
- What the heading drifted during the wait for a rest isn't undone.
- During a rest, gravity's corrections never add up to a turn about the vertical, even under a vibration that goes round in a circle.
- A magnet that the device once turned beside for a few seconds is learned if it then parks there for longer than it has ever been in the Earth's field.
