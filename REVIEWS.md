# Reviews

## 2027-01-09, of f708877
I called the built library on about 20,000 made-up scans whose true shapes were known: good,
oversized, round, trailing and partly black bags, alone and in streams, with and without the
ticket's fixtures, under rays 4 to 20 mm apart. I also tried empty belts, lengths that aren't whole
cells, and belts and boxes at the ends of their ranges. Nothing panicked. The slowest scan, 33 bags
on the largest belt, took half a second.

Unless it says otherwise, a case uses the default belt and limits, and
`Rig { spacing: 5.0, dust: 0.0 }`. Sizes are length x width x height, and a bag's x and y are its
middle's, or else 0. A cabin case is 550 x 380 x 220 with radius 30, and a suitcase is
700 x 460 x 280 with radius 35. A fixture is a sharp block, listed by a box 10 larger on every side.

### Bugs
**1. A bag that's too tall lets another bag ride when it shouldn't.** The belt is 3,000 long, with a
hood at x -100 to 100, y -530 to 530 and z 520 to 540. A block of 300 x 300 x 560 with radius 30 is
at x = 1,200, well clear of the hood and of the other bags. Call `inspect_each`.

| The other bags | Right answer for the lit cabin case | What it got |
|-|-|-|
| An all-dark cabin case at x = 200, and a lit one at x = -600, which is 250 behind | wait, `too_close` (rule 13) | rides, with a gap of 380 |
| A cabin case at y = -260, and an all-dark 400 x 250 x 200 with radius 30 at y = 250 | by hand, `partly_unseen` (rule 16) | rides, and no report covers the black case |

Both get the right answer if the block is 480 high, or isn't there. NOTES.md says that clear strips
go by the whole scan's height, but rules 13 and 16 make no exception for that. README.md says that a
dark patch still counts if it goes on outside a box that the bag can pass beneath, as these do. The
ticket's bar does the same with a block 800 high, and a sharp black 250 x 250 x 200 in the second
row.

**2. A roll that lies against a guide rides the belt.** Use the ticket's guide, at x -250 to 250,
y -500 to -450 and z 0 to 150, and rays 12 mm apart, which is the `Rig`'s default. A roll of
400 x 175 x 175 with radius 87.5 is at y = -362.5. It should get a tub as `round` (rule 5), and
50 mm from the guide it does, with a roundness of 96. Against the guide it rides in both
inspections, with a roundness of 65.
- Of 50 seeds, that roll rode in 8. Rolls 160 to 200 across rode in 2 to 8.
- With a clearance of 20, and so a box 20 larger as README.md asks, rolls 170 to 200 across rode in
  all 50, even under rays 5 mm apart.
- It's rare with no fixture, but happens: a roll of 400 x 165 x 165 against the rail at y = -417.5,
  with a clearance of 15, rays 12 mm apart and seed 2.

**3. A bag against a guide is sent to a tub that it doesn't fit.** The guide is at x -700 to 700,
y -500 to -450 and z 0 to 300. A sharp 700 x 556 x 250 is at y = -172, with a strap of 200 x 30 x 12
at x = 450, y = -200. The tub is 550 wide, so it should go by hand (rule 6), and 50 mm from the
guide it does. Against the guide it gets a tub in both inspections, as 547 wide, though its possible
width is 568. The error is small: the most I saw was a bag 815 long in a tub of 800, with a box 20
larger than its guide.

### For the owner to decide
README.md or NOTES.md names each of these gaps. I tried them, and each could hurt.
- **Should a hood be able to shorten a gap, or join two bags?** Rule 17 and the ticket say no, and
  the open question only says that a bag may go by hand. Cabin cases at x = 450 and -450 are 350
  apart. With a hood 400 long between them, at z 520 to 540, the gap is 240 and the second waits.
  With one 600 long they're one report, `too_long`.
- **Is README.md's advice to widen an overhead box safe?** With the bar's box widened to x -300 to
  300, a black 400 x 250 x 200 beneath it goes unreported. A cabin case rides beside it, or 200
  behind it.
- **And its advice to add a flat box?** A bag 1,050 long rides if its last 250 are black and over
  one.
- **Should a box that's lower than the bag excuse what's beneath it?** A suitcase rides with 195 of
  strap trailing under a side shelf at z 150 to 170. A bag of 1,000 x 460 x 315 with its end under a
  hood at z 320 gets a tub, as 791 long.
- **Should the gap behind a round black bag have a margin?** A cabin case rides 250 behind a black
  duffel of 600 x 300 x 300, at x = 600 on a belt 2,400 long. The gap is given as 318.
- **Is a long, narrow black parcel a bag?** One of 600 x 130 x 130 gets no report of its own, and a
  cabin case rides 150 behind it. It also rides beside one that is 700 long.
- **These still ride, as documented:** a suitcase with a black post 400 high on its lid, or with 295
  of strap lying flat; a bag 220 wide that trails 250 of wide strap in the air; a wide strap that
  ends in a pouch; two cases of 400 x 400 x 200 that touch; and a bag 1,000 long that's partly
  inside a curtain's box.
