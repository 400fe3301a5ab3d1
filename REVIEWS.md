# Reviews

## 2027-01-09, of f708877
I called the built library on about 20,000 made-up scans whose true shapes were known: good,
oversized, round, trailing and partly black bags, alone and in streams, with and without the
ticket's fixtures, under rays 4 to 20 mm apart. I also tried empty belts, lengths that aren't whole
cells, and belts and boxes at the ends of their ranges. Nothing panicked. The slowest scan, 33 bags
on the largest belt, took half a second.

Unless it says otherwise, a case uses the default belt and limits, and
`Rig { spacing: 5.0, dust: 0.0 }`. Sizes are length x width x height, and a bag's x and y are its
middle's, or else 0. A cabin case is 550 x 380 x 220 with radius 30, and a suitcase is
700 x 460 x 280 with radius 35. A fixture is a sharp block, listed by a box 10 larger on every side.

### Bugs
**1. A bag that's too tall lets another bag ride when it shouldn't.** The belt is 3,000 long, with a
hood at x -100 to 100, y -530 to 530 and z 520 to 540. A block of 300 x 300 x 560 with radius 30 is
at x = 1,200, well clear of the hood and of the other bags. Call `inspect_each`.

| The other bags | Right answer for the lit cabin case | What it got |
|-|-|-|
| An all-dark cabin case at x = 200, and a lit one at x = -600, which is 250 behind | wait, `too_close` (rule 13) | rides, with a gap of 380 |
| A cabin case at y = -260, and an all-dark 400 x 250 x 200 with radius 30 at y = 250 | by hand, `partly_unseen` (rule 16) | rides, and no report covers the black case |

Both get the right answer if the block is 480 high, or isn't there. NOTES.md says that clear strips
go by the whole scan's height, but rules 13 and 16 make no exception for that. README.md says that a
dark patch still counts if it goes on outside a box that the bag can pass beneath, as these do. The
ticket's bar does the same with a block 800 high, and a sharp black 250 x 250 x 200 in the second
row.

**2. A roll that lies against a guide rides the belt.** Use the ticket's guide, at x -250 to 250,
y -500 to -450 and z 0 to 150, and rays 12 mm apart, which is the `Rig`'s default. A roll of
400 x 175 x 175 with radius 87.5 is at y = -362.5. It should get a tub as `round` (rule 5), and
50 mm from the guide it does, with a roundness of 96. Against the guide it rides in both
inspections, with a roundness of 65.
- Of 50 seeds, that roll rode in 8. Rolls 160 to 200 across rode in 2 to 8.
- With a clearance of 20, and so a box 20 larger as README.md asks, rolls 170 to 200 across rode in
  all 50, even under rays 5 mm apart.
- It's rare with no fixture, but happens: a roll of 400 x 165 x 165 against the rail at y = -417.5,
  with a clearance of 15, rays 12 mm apart and seed 2.

**3. A bag against a guide is sent to a tub that it doesn't fit.** The guide is at x -700 to 700,
y -500 to -450 and z 0 to 300. A sharp 700 x 556 x 250 is at y = -172, with a strap of 200 x 30 x 12
at x = 450, y = -200. The tub is 550 wide, so it should go by hand (rule 6), and 50 mm from the
guide it does. Against the guide it gets a tub in both inspections, as 547 wide, though its possible
width is 568. The error is small: the most I saw was a bag 815 long in a tub of 800, with a box 20
larger than its guide.

### For the owner to decide
README.md or NOTES.md names each of these gaps. I tried them, and each could hurt.
- **Should a hood be able to shorten a gap, or join two bags?** Rule 17 and the ticket say no, and
  the open question only says that a bag may go by hand. Cabin cases at x = 450 and -450 are 350
  apart. With a hood 400 long between them, at z 520 to 540, the gap is 240 and the second waits.
  With one 600 long they're one report, `too_long`.
- **Is README.md's advice to widen an overhead box safe?** With the bar's box widened to x -300 to
  300, a black 400 x 250 x 200 beneath it goes unreported. A cabin case rides beside it, or 200
  behind it.
- **And its advice to add a flat box?** A bag 1,050 long rides if its last 250 are black and over
  one.
- **Should a box that's lower than the bag excuse what's beneath it?** A suitcase rides with 195 of
  strap trailing under a side shelf at z 150 to 170. A bag of 1,000 x 460 x 315 with its end under a
  hood at z 320 gets a tub, as 791 long.
- **Should the gap behind a round black bag have a margin?** A cabin case rides 250 behind a black
  duffel of 600 x 300 x 300, at x = 600 on a belt 2,400 long. The gap is given as 318.
- **Is a long, narrow black parcel a bag?** One of 600 x 130 x 130 gets no report of its own, and a
  cabin case rides 150 behind it. It also rides beside one that is 700 long.
- **These still ride, as documented:** a suitcase with a black post 400 high on its lid, or with 295
  of strap lying flat; a bag 220 wide that trails 250 of wide strap in the air; a wide strap that
  ends in a pouch; two cases of 400 x 400 x 200 that touch; and a bag 1,000 long that's partly
  inside a curtain's box.

## 2027-01-09, of ace0e96
The code is the same as above, so those three bugs are still open. I looked elsewhere, with about
40,000 made-up scans: rolls with grips and tags, several straps, black bags with lit parts, black
rails, turned bags that are arriving, and belts of other widths. I also tried cameras, missing
sensors, lost rays, repeated frames, dust, noise up to 15 mm, and 2,500 streams with and without the
ticket's fixtures. Nothing panicked. On the largest belt, 3.5 million points took under 0.4 s, even
with some that aren't finite, or added one at a time.

The cases are written as above. Each count is of seeds 0 to 49.

### Bugs
**1. A roll with a grip or a tag on its shoulder rides the belt.** Each of these should get a tub as
`round` (rule 5), and the bare roll does in all 50, with a roundness of 95 or more. Each rides in
both inspections.

| The roll | What's on it | Roundness | Rode |
|-|-|-|-|
| The ticket's, 500 x 300 x 300 with radius 150 | A grip of 150 x 25 x 60, at y = 115 and lifted 230 | 61 to 65 | 50 |
| 500 x 250 x 250 with radius 125 | A luggage tag of 100 x 50 x 3, at y = 100 and lifted 222 | 51 to 53 | 50 |

Neither part sticks out past the roll's own box. The first also rides at every heading that I tried,
and with two thin webbing handles in place of the grip. Under rays 12 mm apart, the two rode in 46
and 49.

**2. A bag with several straps side by side rides the belt.** The bag is 520 x 340 x 230 with
radius 40. Each strap is 300 long and 6 thick, at x = 360 and lifted 100, so it trails 250. It
should get a tub as `straggler` (rule 5), as it does with one strap that's 40 or 120 wide. With
these it rides in both inspections, with a `straggler_reach` of 1.

| Straps | Their y | Rode |
|-|-|-|
| Four, each 25 wide | -67.5, -22.5, 22.5 and 67.5 | 50 |
| Three, each 40 wide | -60, 0 and 60 | 50 |
| Two, each 60 wide | -45 and 45 | 47 |

Their widths add up to 120 or less. If rule 5's "joint width" takes in the gaps, they're 150 to 160
wide and past its promise. But they're still trailing straps, and README.md only warns of straps
that are close together on a bag under 300 wide.

**3. A bag rides 220 behind a black case that has a light luggage strap around it.** The belt is
2,400 long. An all-dark 250 x 400 x 200 with radius 30 is at x = 0, and the strap is a lit
40 x 402 x 202 with radius 30 in the same place. Cabin cases are at x = 580 and -620. Call
`inspect_each`. The rear cabin case should wait as `too_close` (rule 13), and without the strap it
does, with a gap of 222. With the strap it rides in all 50, with a gap of 341. The black case gets
no report of its own, and its rear half is outside every report's start and end. It's wholly in
view, and over 150 both ways.

**4. With black rails, some belts send good bags by hand, and give a report when they're empty.**
NOTES.md says that black rails don't join bags, and on the default belt they don't. Cover each rail
with a sharp dark block that's 4,000 long, 101 high and 1 wider than the rail. Call `inspect_each`.

| On the belt | Right answer | What it got | `rail_width: 40` | `width: 991`, which is 39 inches |
|-|-|-|-|-|
| Cabin cases at x = 450 and -450 | both ride | one report, `too_long` | 50 | 24 |
| A suitcase | rides (rules 7 and 15) | by hand, `cut_off` | 50 | 22 |
| Nothing | no reports | one, `no_body` | 50 | 30 |

`inspect` lets that suitcase ride every time. NOTES.md only excuses the outermost 30 mm, which may
explain the wider rails, but the 991 belt has the default ones. Under rays 12 mm apart, its counts
are 42, 39 and 45. Widths of 995 and 1,001 to 1,003 fail too.

**5. A good bag that's arriving askew goes by hand as `too_long`.** A bag of 800 x 600 x 300 with
radius 60 is turned 55 degrees, at x = -760. Call `inspect_each`. It should wait as `arriving`
(rule 12), since it's within the limits, and at x = 0 it rides. In all 50 it goes by hand as
`too_long`, with a body of 954 x 490. It happens over about 20 to 60 mm of a large bag's travel, as
with an 850 x 550 x 300 of radius 80 that's turned 60 degrees, from x = -780 to -730.

### For the owner to decide
README.md, NOTES.md or the ticket allows each of these. I tried them, and each could hurt.
- **Should an overhead bar's slanted shadow shorten a gap, or join two bags?** The ticket says that
  a fixture does neither, but also that any other shadow counts. A 360 x 440 x 360 with radius 30 is
  at x = 580. A cabin case rides 330 behind it, but with the ticket's bar it waits, with a gap of
  278. At 150 behind, the bar makes them one report, `too_long`.
- **Can a box be more than 20 mm larger than its fixture?** README.md says to add the clearance, but
  only 20 is allowed for. With a clearance and a margin of 40, a bag 715 wide rides against a guide.
  With 50, one 725 wide does.
- **Should a tub have to fit what's unseen, or thin and stiff?** A bag 590 wide whose last 50 is
  black gets the 550 tub, though its possible width is 592. So does a suitcase with a 60 mm pole
  that makes it 1,300 long.
- **Is a suitcase with a full pocket on its lid round?** A cabin case with one of 330 x 230 that
  stands 60 high gets a tub as `round`, with a roundness of 68. That's more than the rolls in bug 1.
- **May a caller add the same frames again?** With `Rig {}`, a suitcase rides if each frame is added
  once or twice. Added three times, its dust is taken for stragglers, and it never rode in 20 seeds.

## Since then
The first review's bugs 1 and 2 are fixed, and so are the second's 1, 2 and 4. The first's bug 3 and
the second's 3 and 5 are still open.
