# Reviews

## 2027-01-08, of 28b97f6
Three bugs, each in a vehicle that drives round a bend. I found none in `gyroscope_range`.

### What I tried
All of it went through a caller that adds the package as README.md says.
- README.md's example, and the ticket's flick about five axes, with a compass at 1 to 100 readings a second. Saturation during a swing, a push and a rest, beside a magnet, and repeated every 0.02 s to 12 s.
- 1,200 random journeys that make a level half turn in a clean field, and then mix flicks, glitches, magnets, swings, pushes, bad times and corrupt readings. The tilt and heading came back in all of them.
- 1,500 runs with extreme settings, readings and times. None panicked or gave a NaN.
- Rests in three poses at 1 to 1,000 samples a second, spins of up to an hour with a bias, and swings that change sides or are 180° off.
- A million samples, at 100 and at 100,000 a second, with and without rest and a range. Each run took under 1.5 s.
- About 1,000 bends, with the sideways acceleration that a real vehicle feels.

Below, unless a case says otherwise, the settings are the defaults and the sensors are perfect. The device is level, starts with its x pointing east, and gives 100 samples a second from 0 s. Its gyroscope reads (0, 0, 0), and its accelerometer (0, 0, 9.80665). Every sample has a compass reading, of a field that's (0, 20, -45) in the world's axes. A span of time includes its start and not its end. "Noise" is the ticket's.

### Bugs, worst first
**1. One long bend shuts out a field that was never disturbed, until the device turns again.**
- **Input:** The field is (0, 30, -40) throughout, and x starts pointing south. From 60 s to 81 s the gyroscope reads (0, 0, 0.15), and the accelerometer (0, 3.5, 9.80665). That's a car making a half turn at 84 km/h. It then goes straight.
- **Right answer:** The compass is used again after the bend, and the heading comes back. That's rule 6 in NOTES.md, whose exception doesn't apply, since the half turn was made in the Earth's field. README.md's list of when you have to turn the device only has a push in the first 20 s.
- **What it did:** Every reading from 81 s to the end of the run, at 900 s, got `:wrong_dip`. The heading was 35° off at 120 s and 105° off at 300 s, while `alignment` said `:tilt_and_heading`.
- **Also seen:** Three seeds of noise did the same. With a `rest_time` of 3 s it's shut out too, and 21° off. It's right at 300 s with no sideways acceleration, with a `local_field`, or after an earlier half turn on the spot. Of 992 bends at 2 to 4 m/s², 28 ended shut out, all at 3 m/s² or more and with a dip of 53° or less.

**2. A whole circle driven in the Earth's field doesn't count as its quarter turn.**
- **Input:** From 30 s to 51 s the gyroscope reads (0, 0, 0.3), and the accelerometer (0, 3, 9.80665). That's once round a roundabout at 36 km/h. From 150 s to 162 s it turns on the spot at 0.3 rad/s, and for just those 12 s the field is (-12, 20, -53).
- **Right answer:** The clean field comes back with no turn, by rule 10. The device has turned 361° in it and spent 150 s there, against 12 s in the disturbance. With no sideways acceleration, the heading is right from 172 s.
- **What it did:** Every reading from 162 s to the end of the run, at 600 s, got `:wrong_strength`. The heading stayed 25° to 31° off, while `alignment` said `:tilt_and_heading`.
- **Also seen:** It happened with one of three seeds of noise, and from three of four starting directions. Shorter bends at 2 m/s² did count.

**3. After circling, the tilt stays wrong for most of a minute.**
- **Input:** From 60 s to 120 s the gyroscope reads (0, 0, 0.3), and the accelerometer (0, 3, 9.80665). It's then still, or goes straight.
- **Right answer:** README.md says that a push which passes for gravity "tips the estimate until a few seconds after it ends". Ten seconds after a straight push of that size for 20 s, the tilt is within 0.5°.
- **What it did:** The tilt was 7.7° off at 130 s, 5.2° at 140 s, and over 1° until 170 s, though gravity was being used. At 130 s the linear acceleration was 1.3 m/s² and not 0, the heading was 66° off, and `bias()` was (-0.004, -0.063, 0.028) for a gyroscope that has none.
- **Also seen:** Three seeds of noise did the same. Ten seconds after one circle, the tilt is 3.4° off. With a `rest_time` of 3 s, it's within 1° by 128 s.

### Gaps for the owner to decide
The documents allow each of these, but they could hurt a user. In all but the last two, `alignment` says `:tilt_and_heading` while the heading is wrong.

| Case | What happens |
|-|-|
| With a range of 4, a glitch reads (35, 0, 0) at 30 s. The field is swung 40° from 29 s to 36 s | A heading that was right jumps 40°, and is still that far off at 45 s |
| The same glitch, with a push east of 4 m/s² from 30 s to 30.5 s | The tilt jumps 22° and the heading 40°. The heading is still 11° off at 36 s |
| The ticket's case 1, but the acceleration isn't a number on the 20 clipped samples | They don't count as saturated, so the heading is 70° off for 10 s |
| The ticket's case 1, then bug 2's turn and disturbance from 60 s to 72 s | The flick of 109° isn't a quarter turn, so the heading is 31° off at 300 s. README.md warns of it, but rule 10 has no such exception |
| It turns at 2 rad/s from 29 s to 30.05 s, and the sample at 30 s is stamped 30.9 s | The next 90 samples are rejected, and the heading is 97° off for 10 s |
| The field is (30, 20, -45) for just the first 2 s, and it never turns | The heading is 56° off at 300 s |
| It's parked, with a `rest_time` of 3 s and a bias of 0.03 rad/s about z. From 30 s to 100 s the field is (0, 28, -55), swinging 1.5° a second | That field is learned, and the heading is 99° off at 300 s |
| The compass is read every 2 s. With a range of 4, the glitch comes at 50.01 s, and the field is swung 40° from 58 s to 64 s | The swing drags the heading 16°. With so slow a compass, README.md's "first 5 s" take 10 s |
| With no compass and a `rest_time` of 3 s, it turns unmarked at 0.05 rad/s from 30 s to 150 s | 172° of the turn is lost, and the heading goes on turning for a minute after the device stops |
| The compass is read every 10 s, with a bias of 0.05 rad/s about z | No field has been learned at 300 s, and `alignment` is `:tilt` |
