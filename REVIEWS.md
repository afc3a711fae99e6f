# Reviews

## 2027-01-08, of 28b97f6
Three bugs, each in a vehicle that drives round a bend. I found none in `gyroscope_range`.

### What I tried
All of it went through a caller that adds the package as README.md says.
- README.md's example, and the ticket's flick about five axes, with a compass at 1 to 100 readings a second. Saturation during a swing, a push and a rest, beside a magnet, and repeated every 0.02 s to 12 s.
- 1,200 random journeys that make a level half turn in a clean field, and then mix flicks, glitches, magnets, swings, pushes, bad times and corrupt readings. The tilt and heading came back in all of them.
- 1,500 runs with extreme settings, readings and times. None panicked or gave a NaN.
- Rests in three poses at 1 to 1,000 samples a second, spins of up to an hour with a bias, and swings that change sides or are 180° off.
- A million samples, at 100 and at 100,000 a second, with and without rest and a range. Each run took under 1.5 s.
- About 1,000 bends, with the sideways acceleration that a real vehicle feels.

Below, unless a case says otherwise, the settings are the defaults and the sensors are perfect. The device is level, starts with its x pointing east, and gives 100 samples a second from 0 s. Its gyroscope reads (0, 0, 0), and its accelerometer (0, 0, 9.80665). Every sample has a compass reading, of a field that's (0, 20, -45) in the world's axes. A span of time includes its start and not its end. "Noise" is the ticket's.

### Bugs, worst first
**1. One long bend shuts out a field that was never disturbed, until the device turns again.**
- **Input:** The field is (0, 30, -40) throughout, and x starts pointing south. From 60 s to 81 s the gyroscope reads (0, 0, 0.15), and the accelerometer (0, 3.5, 9.80665). That's a car making a half turn at 84 km/h. It then goes straight.
- **Right answer:** The compass is used again after the bend, and the heading comes back. That's rule 6 in NOTES.md, whose exception doesn't apply, since the half turn was made in the Earth's field. README.md's list of when you have to turn the device only has a push in the first 20 s.
- **What it did:** Every reading from 81 s to the end of the run, at 900 s, got `:wrong_dip`. The heading was 35° off at 120 s and 105° off at 300 s, while `alignment` said `:tilt_and_heading`.
- **Also seen:** Three seeds of noise did the same. With a `rest_time` of 3 s it's shut out too, and 21° off. It's right at 300 s with no sideways acceleration, with a `local_field`, or after an earlier half turn on the spot. Of 992 bends at 2 to 4 m/s², 28 ended shut out, all at 3 m/s² or more and with a dip of 53° or less.

**2. A whole circle driven in the Earth's field doesn't count as its quarter turn.**
- **Input:** From 30 s to 51 s the gyroscope reads (0, 0, 0.3), and the accelerometer (0, 3, 9.80665). That's once round a roundabout at 36 km/h. From 150 s to 162 s it turns on the spot at 0.3 rad/s, and for just those 12 s the field is (-12, 20, -53).
- **Right answer:** The clean field comes back with no turn, by rule 10. The device has turned 361° in it and spent 150 s there, against 12 s in the disturbance. With no sideways acceleration, the heading is right from 172 s.
- **What it did:** Every reading from 162 s to the end of the run, at 600 s, got `:wrong_strength`. The heading stayed 25° to 31° off, while `alignment` said `:tilt_and_heading`.
- **Also seen:** It happened with one of three seeds of noise, and from three of four starting directions. Shorter bends at 2 m/s² did count.

**3. After circling, the tilt stays wrong for most of a minute.**
- **Input:** From 60 s to 120 s the gyroscope reads (0, 0, 0.3), and the accelerometer (0, 3, 9.80665). It's then still, or goes straight.
- **Right answer:** README.md says that a push which passes for gravity "tips the estimate until a few seconds after it ends". Ten seconds after a straight push of that size for 20 s, the tilt is within 0.5°.
- **What it did:** The tilt was 7.7° off at 130 s, 5.2° at 140 s, and over 1° until 170 s, though gravity was being used. At 130 s the linear acceleration was 1.3 m/s² and not 0, the heading was 66° off, and `bias()` was (-0.004, -0.063, 0.028) for a gyroscope that has none.
- **Also seen:** Three seeds of noise did the same. Ten seconds after one circle, the tilt is 3.4° off. With a `rest_time` of 3 s, it's within 1° by 128 s.

### Gaps for the owner to decide
The documents allow each of these, but they could hurt a user. In all but the last two, `alignment` says `:tilt_and_heading` while the heading is wrong.

| Case | What happens |
|-|-|
| With a range of 4, a glitch reads (35, 0, 0) at 30 s. The field is swung 40° from 29 s to 36 s | A heading that was right jumps 40°, and is still that far off at 45 s |
| The same glitch, with a push east of 4 m/s² from 30 s to 30.5 s | The tilt jumps 22° and the heading 40°. The heading is still 11° off at 36 s |
| The ticket's case 1, but the acceleration isn't a number on the 20 clipped samples | They don't count as saturated, so the heading is 70° off for 10 s |
| The ticket's case 1, then bug 2's turn and disturbance from 60 s to 72 s | The flick of 109° isn't a quarter turn, so the heading is 31° off at 300 s. README.md warns of it, but rule 10 has no such exception |
| It turns at 2 rad/s from 29 s to 30.05 s, and the sample at 30 s is stamped 30.9 s | The next 90 samples are rejected, and the heading is 97° off for 10 s |
| The field is (30, 20, -45) for just the first 2 s, and it never turns | The heading is 56° off at 300 s |
| It's parked, with a `rest_time` of 3 s and a bias of 0.03 rad/s about z. From 30 s to 100 s the field is (0, 28, -55), swinging 1.5° a second | That field is learned, and the heading is 99° off at 300 s |
| The compass is read every 2 s. With a range of 4, the glitch comes at 50.01 s, and the field is swung 40° from 58 s to 64 s | The swing drags the heading 16°. With so slow a compass, README.md's "first 5 s" take 10 s |
| With no compass and a `rest_time` of 3 s, it turns unmarked at 0.05 rad/s from 30 s to 150 s | 172° of the turn is lost, and the heading goes on turning for a minute after the device stops |
| The compass is read every 10 s, with a bias of 0.05 rad/s about z | No field has been learned at 300 s, and `alignment` is `:tilt` |

## 2027-01-08, of 4a206a0
Four more bugs, each of which leaves a clean field shut out or the heading wrong in it. None needs a bend, a push or saturation. The code hasn't changed since the review above, so its three are still open, and the numbers go on from there.

### What I tried
Again, all of it went through a caller that adds the package.
- The turn that README.md asks for, after waits of 20 s to 20 minutes, in both directions, to and fro, and with and without rest.
- 3,000 random rows of up to eight disturbances, in five fields from the equator to a dip of 80°, north and south. 686 single ones around the edges of the tolerances, with noise. 1,000 that rise and fall smoothly, none of which shut the clean field out.
- 3,000 tumbles in a clean field, with a bias of up to 0.1 rad/s on each axis. All ended within about 3°.
- 100 journeys, each repeated in tesla, nanotesla and g, with Unix and negative times, and with the sensors mounted three other ways. The answers were the same, to within rounding.
- Walking, running, straight pushes, slow turns between rests, sampling in bursts, a slow compass, a magnet on the device and a dip of 86°.

The cases use the defaults of the review above. Turns are on the spot and about the vertical, and a positive rate is counterclockwise. A bias is added to every gyroscope reading. "A good start" is 600 s in the clean field, with a turn at 1 rad/s from 10 s to 14 s. In all four bugs, `alignment` says `:tilt_and_heading` while the heading is wrong.

### Bugs, worst first
**4. After a few minutes at rest, the half turn that README.md asks for does nothing.**
- **Input:** `rest_time` is 3 s, and the bias is (0, 0, 0.01). The field is (-12, 20, -53) for the first 5 s. From 240 s to 243.15 s it turns at -1 rad/s, marked `moving`.
- **Right answer:** The clean field is learned within 10 s of the turn, by "When you have to turn the device" and rule 6. README.md only says that a bias that's unlearned, or wrong from an earlier rest, can hide a turn. Here the rest had taught exactly the right one by 5 s, and it comes to under 2° during a turn of 180°.
- **What it did:** Every reading from 5 s to the end of the run, at 3,600 s, was left out as `:wrong_strength`. The heading stayed 31° off.
- **Also seen:** Three seeds of noise did the same. So did a bias of 0.05 with the turn at 50 s, and one of 0.002 with it at 1,200 s. Trying every 20 s up to 640 s, this turn failed from 180 s to 320 s, and the opposite one from 320 s to 460 s. It's right if the bias is given as `initial_bias`. With no `rest_time`, the field is learned almost four minutes after the turn.

**5. A turn of 160° in the clean field doesn't count as a quarter turn.**
- **Input:** The field is (-12, 20, -53) for the first 5 s. It turns at 1 rad/s from 20 s to 21.4 s, and at -1 rad/s from 40 s to 42.8 s.
- **Right answer:** The clean field is learned by 53 s. README.md says to "turn the device by a quarter turn in the clean field, and keep it there for 10 s", and there's no bias to hide any of it. Without the first turn, the second one works, and so does one of 92°.
- **What it did:** Every reading from 5 s to the end of the run, at 600 s, was left out as `:wrong_strength`. The heading stayed 31° off.
- **Also seen:** Three seeds of noise did the same, as did a `rest_time` of 3 s. Twenty such turns of 160°, to and fro, didn't help.

**6. A mild disturbance can make the filter forget the Earth's field.**
- **Input:** After a good start, it turns at 0.3 rad/s from 600 s to 648 s. For 12 s each, the field is (14, 24, -63), (0, 22, -48), (14, 24, -63) and (12, 20, -52).
- **Right answer:** The clean field comes back with no turn, by rule 10. It has had its turn and 600 s, against 48 s of disturbances. With (14, 24, -63) in place of the mild second field, the heading is right 10 s after they end.
- **What it did:** Every reading from 648 s to the end of the run, at 1,200 s, was left out as `:wrong_strength`. The heading stayed 31° off.
- **Also seen:** Three seeds of noise used one reading at most, and a `rest_time` of 3 s used none. With perfect sensors, two fields are enough: (14, 24, -63) and then (9, 15, -41). Of the 3,000 random rows, 28 ended wholly shut out, many of them after a field on the very edge of a tolerance.

**7. After one mild disturbance, ordinary noise keeps the heading wrong for a minute or more.**
- **Input:** There's noise throughout. After a good start, it turns at 0.3 rad/s from 600 s to 630 s, and for just those 30 s the field is (9, 15, -41).
- **Right answer:** The clean field is used again, and the heading comes back about as soon as with perfect sensors, where it's within 5° from 651 s. That's rule 8, and README.md says that the compass is believed once its mean has been more than 15° off for 10 s.
- **What it did:** On all of ten seeds, the heading got worse in the clean field. It was 41° to 48° off at 660 s, and over 5° off until after 690 s. From 1,200 s to 1,800 s, two thirds of the clean readings were still left out.
- **Also seen:** The worst was on one seed, with a field exactly 10% weaker, with 10° less dip and swung 30° east. The heading went 91° off and was over 5° off until 1,010 s, and nine tenths of the clean readings stayed left out. After the stronger disturbance (9, 15, -39), it's right at 640 s and the clean field is fully used.

### Gaps for the owner to decide
The documents allow each of these, apart from the last. That one breaks rule 10, but three seeds of noise didn't show it, so a real device may never meet it.

| Case | What happens |
|-|-|
| `rest_time` is 3 s. At 30 s the bias becomes (0, 0, 0.009). From then on it's marked `moving`, except from 630 s to 633.5 s, after which the compass stops | The compass had taught the right bias, but the short rest takes it back to 0.0013, from readings ten minutes old. The heading is 53° off two minutes later |
| The bias is (0, 0, 0.03). It turns at -0.03 rad/s from 200 s to 410 s. Bug 2's turn and disturbance come from 500 s to 512 s | The whole circle doesn't count, though the compass had taught that bias. The heading is 31° off at 900 s. NOTES.md allows for any bias, but README.md only for an unlearned one |
| The bias is (0, 0, 0.05). From 300 s to 301.57 s it turns about its y at 1 rad/s | The tilt goes 4.8° off, and is over 1° for 35 s, though `bias()` is within 0.004 of the truth |
| After a turn at 1 rad/s from 10 s to 14 s, it's pushed east at 2 m/s² from 60 s to 75 s | The tilt is right by 80 s, but the heading is still 23° off at 85 s, since the clean readings get `:wrong_heading` |
| From 30 s it's carried at a walk, accelerating east by 2 cos(4πt) + 0.6 cos(8πt) and up by 3 sin(4πt) m/s² | Those average to nothing, but two minutes on the tilt is a steady 3° off, and the heading 7° |
| After a good start, bug 2's turn and disturbance come from 600 s to 612 s. It then gives no samples for 2 s in every 10 s | The clean field hasn't come back at 1,200 s, and `alignment` is `:tilt` |
| The compass is read every 5 s, and the field is swung 40° from 100 s to 200 s | The clean field is believed after 45 s, and not README.md's 10 s |
| The field is (0, 22, -50) from 60 s to 360 s. It turns at 1 rad/s for 7 s at 370 s and at 900 s. From 1,200 s to 1,212 s it turns at 0.3 rad/s in (14, 24, -63) | Neither whole circle in the clean field counts, and the heading is 30° off at 1,800 s |
