# Reviews

## 2027-01-09, at 0c17fca

### What I tried
- About 4,900 random sketches, with one rope or two, posts, `keep` and names, some on a coarse grid and
  some tiny or huge. None panicked. For about 800 of the lessons, I compared the last caption with a
  model of my own (a determinant, and undoing curls and overlaps). It showed no wrong caption, but it
  takes no account of posts.
- The samples and a carrick bend, 60 times each: turned, mirrored, stretched and shaken. Bends that are
  hitched to one post or two. About 40 lessons, looked at in Chromium.
- Names with markup, control characters, other scripts and 30 or 31 characters, and their glow.
- Saving over the sketch by a link, a sketch that's cut short, doubled or empty, and a lesson as input.

### Bugs
**1. A small sketch with two ropes and a thin post takes over eight minutes.**

    post -150,90 radius 5
    rope -430,0 -165,-50 -95,5 -90,95 -155,155 -245,145 -285,65 -240,-15 -150,-15 -70,-60 220,-400
    second 430,-30 190,90 160,175 75,200 0,155 -60,90 -100,5 -45,-65 45,-55 175,-180 155,-265 -20,-315
    crossings over under over under

It should take seconds. This is one turn round a post, with a second rope hooked through it, and not
the coil or long scribble that README.md warns of. With `radius 10` it takes 5 s, and has the same last caption.

`steps` ran for 8 min 37 s with no output, and then ended on "until the ropes are taut". A sketch much
like it took nearly 6 minutes in both `steps` and `lesson`, and still over 200 s each of the five times
that I moved its points a little. Here's a quicker case. It takes over 30 s, but 0.7 s with `radius 5`
or `radius 7`:

    post 50,0 radius 6
    rope -150,50 -50,40 40,35 85,0 50,-35 15,0 60,35 150,40 250,50
    second 200,-90 110,-30 74,-8 74,8 110,20 130,70 140,140
    crossings over under over under

**2. The last picture can show the rope cut through (minor).**

    rope 0,250 130,250 250,225 340,150 335,55 250,15 170,60 160,160 195,265 260,305 305,260 275,170 270,110
    crossings over under

The snug knot should be one unbroken rope. In Chromium, in the frame that's held at the end of the tilt,
the front strand stops square at the lower right, with no outline and with flecks beyond it. That's a bend
seen edge on, but it looks like a frayed third end. I saw this in only one lesson.

### For the owner to decide
Each of these follows README.md, NOTES.md or the ticket, but could mislead a leader or a scout.

- **A post beside the rope turns "Nothing holds" into "the knot is snug".** Give knots/overhand.knot
  `crossings over over under`, and the lesson rightly says that nothing holds. Add `post 450,170 radius 25`,
  which the rope never goes round, and it says "until the knot is snug", under a picture of a nearly
  straight rope with no knot in it. Should that be "taut"?
- **A name is dropped, with no warning, if its stretch runs a little too far.** Add
  `name 0,170 320,245 the tree` to knots/bowline.knot. Step 2 crosses that stretch but says "the standing
  part", while steps 5 and 6 say "the tree". On knots/overhand.knot, `name 0,250 250,225 the tree` never
  shows. The ticket asks for the name whenever the end crosses the stretch. This is the open question in
  NOTES.md, and it comes up with ordinary names, not just one for the whole rope.
- **A name's point that's on a crossing may pick either strand.** `crossings` gives 236,244 as the bowline's
  first. With `name 0,170 236,244 the tree`, the name takes in the whole small loop, and step 4 is "Tuck the
  end up through the tree". Should such a point be refused?
- **A name for one side of a bight keeps the words for the whole bight.** On knots/sheet-bend.knot,
  `name 0,240 360,310 long leg` gives "Pass the end over the edge of long leg, and into it."
- **An end that's sketched inside a loop can get a knot that no step tied.** In bug 2's sketch, the steps
  leave the end lying in the loop. The pull lifts it out, and the lesson ends on a snug knot.
- **A granny and a thief knot are "snug", just as a reef knot is.** A scout gets no hint that they slip.
- **`-o` replaces any other sketch.** `map a.knot -o b.knot` overwrites b.knot without asking.

## 2027-01-09, at 546f6fb

### What I tried
The review above left posts out of its model, so I looked mostly at posts, and at knots that aren't samples.
- About 3,850 random sketches, most with posts. None panicked, and the slowest took about a minute.
- For about 800 with one rope and one post, I read the pulled rope back from the SVG, and compared it with
  the sketch by a determinant that counts the post. No hitch changed. That leaves out ends that are sketched
  inside a loop. In about 1,650 other lessons, I measured the last frame from above, and found no slack.
- A cow hitch, a round turn, one and two half hitches, a fisherman's knot, a water knot, overhand and
  figure-eight loops, and rope round two to four posts. I looked at stills of about 35 lessons in Chromium.
- Dense points as from a pen, very long ends, very thin posts, and ropes that touch or lie on each other.
- Saving to a link, a pipe or a folder, or over an old picture when the sketch is refused. CRLF, UTF-16
  and odd titles.

### Bugs
**1. With several posts, the steps can take the end round them in the wrong order.** This ropes off a square:

    post 100,100 radius 30
    post 700,100 radius 30
    post 700,500 radius 30
    post 100,500 radius 30
    rope -150,20 100,20 400,20 700,20 780,100 780,300 780,500 700,580 400,580 100,580 20,500 20,300 20,100 20,-150
    crossings over

The rope passes post 1, goes round 2, 3 and 4, and comes back past 1. So the steps should name 2, 3 and 4
in that order, with 1 first, last or not at all. README.md says that turns are "told in order". It prints:

    2. Take the end clockwise round post 2.
    3. Take the end clockwise round post 3.
    4. Take the end clockwise round post 1.
    5. Take the end clockwise round post 4.

A scout who follows that cuts across the square. In step 4 of the picture, post 1 glows at the top while the
end runs along the bottom, from post 3 to post 4. The order is the same with either end drawn longer.

**2. A step takes the end round a post that it only runs straight past.** This may be the same fault.

    post 200,200 radius 40
    post 600,200 radius 40
    rope -100,290 200,290 600,290 690,200 600,110 200,110 -100,110

This is a plain U round post 2, with post 1 standing between its two straight legs. It should have one turn.
But after "round post 2" comes "3. Take the end counterclockwise round post 1." A scout who does that has
wrapped both posts, which isn't what was sketched. The step is the same if the rope really does wrap
them, with `110,200 60,420` in place of its last point, and `crossings over`.

Both bugs follow the rule in NOTES.md about 0.7 of a circle, but the captions teach another route than the sketch's.

### For the owner to decide
- **An overhand or figure-eight loop can't be taught without a post in it.** Take the post out of
  `overhand_loop` in src/samples.tests, and add `keep 734,105`. It's refused, because "nothing holds the
  loop". Without `keep`, a loop like it ends on "Nothing holds, so the rope comes straight". That follows
  README.md, but README.md also says that an overhand loop can be kept, and doesn't mention the post.
- **Such a loop is often refused if it's drawn a little way from its knot.** In `overhand_loop`, add 50 to
  every x from 418 up, the post's too, and add `keep 784,105`. After 14 s, it "can't be kept". README.md's
  advice is to draw the loop large and round, which it is. Drawing it close to the knot is what helps.
- **"Nothing joins the two ropes" can end on a picture of both caught on a post.** Try `rope 0,200 400,200`,
  `second 200,0 200,400`, `post 260,260 radius 20` and `crossings over`. Both ropes are sketched straight, but
  the pull wraps them round the post. With the post in any of the other three corners, they come apart.
- **Captions say "post 2", but neither the map nor the lesson numbers the posts.** Only the glow tells which
  is meant, so a scout can't follow the printed `steps` without the sketch's file.
