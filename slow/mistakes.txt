Mistakes for plant_mistakes.py. Each has a title; a file under site/src, and the proof or the tests
that should catch it; the text that's there; and the text to plant in its place.

every crease is drawn swollen
rules/pose.stet, caught by proof
- swelling: F64(it.swelling) / F64(full),
+ swelling: 1.0,

dry petals shiver
rules/pose.stet, caught by proof
- phase) } else { 0.0 },
+ phase) } else { shiver(fold.shape, full, phase) },

the stain is mirrored left to right
drawing/paper.stet, caught by drawing/paper.tests
- cx={blot.center.x}
+ cx={-blot.center.x}

the stain is mirrored top to bottom
drawing/paper.stet, caught by drawing/paper.tests
- cy={blot.center.y}
+ cy={-blot.center.y}

a splash wets only the outer sheet
rules/floater.stet, caught by proof
- for sheet in 0..@design.folding.sheets {
+ for sheet in 0..1 {

the close-up's numbers are on the wrong petals
water/close_up.stet, caught by water/close_up.tests
- @crease.locate(point(0.0, 0.68))
+ @crease.locate(point(0.0, -2.68))

soggy paper doesn't crumple
drawing/paper.stet, caught by water/gestures.tests
- crumple={pose.crumple}
+ crumple={0}

leaving the window doesn't let go
water/gestures.stet, caught by water/gestures.tests
- Window.wait_for(["blur"])
+ Window.wait_for(["online"])

a press doesn't pick a flower for the close-up
water/gestures.stet, caught by water/gestures.tests
- is some(flower) { watching.watch(flower.id) }
+ is some(flower) { _ = flower.id }

every sheet shows the outer one's stain
water/afloat.stet, caught by drawing/paper.tests
- <Blots id={id} sheet={sheet} wetness={flower.bloom.wetness}/>
+ <Blots id={id} sheet={0} wetness={flower.bloom.wetness}/>

an inner stain is there from the start
drawing/paper.stet, caught by water/water.tests
- if blot.spread_on(sheet) > 0 key at
+ if blot.spread > 0 key at

an inner stain is as wide as the outer one
drawing/paper.stet, caught by drawing/paper.tests
- r={F64(blot.spread_on(sheet))
+ r={F64(blot.spread)

every stain is clipped to the outer sheet's blots
drawing/paper.stet, caught by drawing/paper.tests
- "url(#blots-{id}-{sheet})"
+ "url(#blots-{id}-{min(sheet, 0)})"

a petal has the outer sheet's stain
drawing/paper.stet, caught by drawing/paper.tests
- damp={damp} sheet={place.sheet}
+ damp={damp} sheet={0}

a base has the outer sheet's stain
drawing/flower.stet, caught by drawing/paper.tests
- <Stain outline={@outline} damp={damp} sheet={sheet}
+ <Stain outline={@outline} damp={damp} sheet={0}

the close-up has the outer sheet's stain
water/close_up.stet, caught by drawing/paper.tests
- damp={damp_of(flower)} sheet={sheet}/>
+ damp={damp_of(flower)} sheet={0}/>

a flower is drawn wet through too soon
rules/wetness.stet, caught by rules/wetness.tests
- blot.spread == widest_spread
+ blot.spread >= widest_spread / 6

the drawing swells every crease
drawing/paper.stet, caught by drawing/paper.tests
- swelling={pose.swelling.round_to(1)}
+ swelling={1.0}

the drawing swells no crease
drawing/paper.stet, caught by drawing/paper.tests
- swelling={pose.swelling.round_to(1)}
+ swelling={0.0}

a flower is drawn turning the wrong way
water/afloat.stet, caught by drawing/paper.tests
- Camera { spin: flower.spin,
+ Camera { spin: -flower.spin,

the bases don't turn with the petals
drawing/flower.stet, caught by drawing/paper.tests
- paths.matrix(at => camera.picture(vec3(at.x, at.y, 0.0)))
+ paths.matrix(at => Camera { ..camera, spin: 0.0 }.picture(vec3(at.x, at.y, 0.0)))

the petals are drawn swinging down into the water
rules/camera.stet, caught by rules/space.tests
- turned.y * @tilt.cos() - turned.z * @tilt.sin()
+ turned.y * @tilt.cos() + turned.z * @tilt.sin()

inner petals are drawn over the shut outer ones
rules/painting.stet, caught by rules/space.tests
- in_front.push(pose)
+ in_front.insert(if sheet > 0 { 0 } else { in_front.size }, pose)

a gift is drawn in the wrong order
rules/pose.stet, caught by post.tests
- design.folding.order.map(place => Pose
+ design.folding.order.reversed().map(place => Pose

a bounce never dies away
rules/pose.stet, caught by rules/pose.tests
- .abs() * (-seconds * 3.0).exp()
+ .abs()

the right button uses the tool too
water/gestures.stet, caught by water/gestures.tests
- if event.button != 0 { return }
+ if event.button < 0 { return }

lifting one finger lets go of both
water/gestures.stet, caught by water/gestures.tests
- { _ = @touches.swap_remove(event.id) }
+ { if event.id >= 0 { @touches = Map() } }

a dragged flower jumps to be centered on the finger
rules/touch.stet, caught by rules/touch.tests
- :towing(id, at - center, at)
+ :towing(id, center - center, at)

stirring leaves no ripples
rules/touch.stet, caught by rules/touch.tests
- pond.ripple(to, :trail)
+ _ = pond.seconds

a nudge on the water splashes
rules/touch.stet, caught by rules/touch.tests
- (_, none) => pond.ripple(at, :tap)
+ (_, none) => pond.splash(at)

a splash lands opposite the finger
rules/touch.stet, caught by rules/touch.tests
- (:splash, _) => pond.splash(at)
+ (:splash, _) => pond.splash(plane.point(-at.x, at.y))

the left arrow nudges right
water/gestures.stet, caught by water/gestures.tests
- "ArrowLeft" => scene.shove(id, point(-1.0, 0.0))
+ "ArrowLeft" => scene.shove(id, point(1.0, 0.0))

Space does nothing on a flower
water/gestures.stet, caught by water/gestures.tests
- "Enter" | " " => scene.use_tool_on(id, @tool)
+ "Enter" => scene.use_tool_on(id, @tool)

a ripple is drawn away from the finger
water/water.stet, caught by water/gestures.tests
- paths.translate(in_picture(ripple.center))
+ paths.translate(in_picture(-ripple.center))

a petal's handle is over the next petal
workshop/mat.stet, caught by workshop/workshop.tests
- crease = layout.crease(craft.draft.folding.sides, place)
+ crease = layout.crease(craft.draft.folding.sides, Place { ..place, side: place.side + 1 })

a flower always lands on the same side
rules/floater.stet, caught by rules/floater.tests
- heading(@low_side) * 75.0
+ heading(0.0) * 75.0

a far splash soaks as much as a near one
rules/pond.stet, caught by rules/touch.tests
- flower.sprinkle(at, 1.0 - gap / splash_reach)
+ flower.sprinkle(at, 1.0)

a dunk spreads no water
rules/bloom.stet, caught by rules/floater.tests
- @wetness.creep(amount / 4)
+ @wetness.creep(amount / 400)

only the middle of a crease takes up water
rules/wetness.stet, caught by rules/wetness.tests
- plane.nearest_on_segment(from, start, end) - from
+ (start + end) / 2.0 - from

hearts are taken for stubs
rules/pile.stet, caught by rules/pile.tests
- layout.crease(sides, b.place).shut_outline(b.shape),
+ layout.crease(sides, b.place).shut_outline(if b.shape == :heart { :stub } else { b.shape }),

a spike waits as a lotus would
rules/pile.stet, caught by rules/pile.tests
- layout.crease(sides, a.place).shut_outline(a.shape),
+ layout.crease(sides, a.place).shut_outline(if a.shape == :spike { :lotus } else { a.shape }),

the innermost sheet doesn't wait for the middle one
rules/pile.stet, caught by proof
- a.place.sheet != b.place.sheet
+ (a.place.sheet != b.place.sheet and min(a.place.sheet, b.place.sheet) == 0)

a covered petal lands late during a dunk, and bounces through those inside it
rules/bloom.stet, caught by rules/space.tests
- for at in reverse 0..@petals.size
+ for at in 0..@petals.size

a petal crumples in the bud
rules/pose.stet, caught by proof
- stage_at(bloom.sogginess, it.lift)
+ stage_at(bloom.sogginess, 180 * degree)

a spike shivers into a stub
rules/pose.stet, caught by rules/pile.tests
- :spike => 0.011
+ :spike => 0.022

one petal is left open when a flower is floated
rules/design.stet, caught by proof
- [0, 2, 4, 6, 1, 3, 5, 7]
+ [0, 2, 4, 6, 1, 3, 5, 5]

a ripple makes a flower soggy
rules/pond.stet, caught by proof
- flower.rise_speed += crest * 520.0 * seconds
+ if crest > 0.99 { flower.bloom.drench(1) }

a link's checksum isn't checked
rules/code.stet, caught by rules/code.tests
- if text == with_checksum(body) {
+ if text.size == with_checksum(body).size {

what's put aside isn't saved
workshop/saving.stet, caught by workshop/workshop.tests
- code.encode_whole(draft)
+ code.encode(draft)

a full pond gives up a limp flower that's still shut
rules/pond.stet, caught by proof
- it.bloom.is_open() and it.bloom.is_limp()
+ it.bloom.is_limp()

a flower counts as open too soon
rules/bloom.stet, caught by proof
- @free_count += 1
+ @free_count += 2

a stub is painted through a spike
rules/painting.stet, caught by rules/space.tests
- petal.lift * 4.0 <= other.lift
+ petal.lift <= other.lift

a moon opens on a ladybug
drawing/secrets.stet, caught by drawing/secrets.tests
- :moon => <Moon/>
+ :moon => if message == "" { <Ladybug/> } else { <Moon/> }

a note has only its first three lines
drawing/secrets.stet, caught by drawing/secrets.tests
- for i, line in @lines key i {
+ for i, line in @lines if i < 3 key i {

the pond makes up the time that its tab was hidden
water/clock.stet, caught by water/clock.tests
- to_int_clamped(0, 250)
+ to_int_clamped(0, 250_000)

the pond is heard with Sound off
water/sound.stet, caught by water/sound.tests
- if not @is_on { return }
+ // It always plays.

an outer petal lets the secret show
rules/secrecy.stet, caught by proof
- it.place.sheet == sheets - 1 and it.lift > peeping_lift
+ it.lift > peeping_lift

a secret appears all at once
drawing/flower.stet, caught by drawing/flower.tests
- secrecy.opacity(@sheets, poses).to_fixed(2)
+ 1

a refused flower is cleared from the table
workshop/craft.stet, caught by water/full_pond.tests
- if not is_taken { return }
+ _ = is_taken

a refused gift's offer closes
post.stet, caught by water/full_pond.tests
- and not floating.float_gift(design) { return }
+ { _ = floating.float_gift(design) }

a flower that's still shut takes the caption when it's touched
water/watching.stet, caught by water/afloat.tests
- if flower.shows_message() {
+ if flower.design.secret == :message {

the pond isn't told where the tools are
water/scene.stet, caught by water/afloat.tests
- @pond.resize(@box.reach(), @box.covered())
+ @pond.resize(@box.reach(), 0.0)

a flower that's taken out shut forgets that it ever opened
rules/shelf.stet, caught by proof
- has_opened: @has_opened or bloom.is_open(),
+ has_opened: bloom.is_open(),

the shelf takes a thirteenth flower
rules/shelf.stet, caught by proof
- @flowers.size >= most_kept
+ @flowers.size > most_kept

a soggy flower dries as fast as a wet one
rules/condition.stet, caught by proof
- | 30
+ | 20

a flower that opens writes its design over the kept one
shelf/store.stet, caught by proof
- save(fresh, Kept { ..kept, has_opened: true })
+ save(fresh, Kept { ..kept, design: flower.design, has_opened: true })

Throw away doesn't wait for a yes
shelf/large.stet, caught by proof
-     if is_agreed {
+     if is_agreed or @is_afloat {

a change starts from what the tab last heard
shelf/store.stet, caught by shelf/store.tests
-   fresh = read_shelf()
+   fresh = if Storage.keys(area).size > 3 { copy @shelf } else { read_shelf() }

a flower that makes way doesn't go back wet
water/floating.stet, caught by shelf/floating.tests
- if made_way is some(flower) {
+ if made_way is some(flower) and flower.kept_as is none {

an opening isn't saved until the flower is taken out
shelf/store.stet, caught by shelf/gifts.tests
- and not kept.has_opened {
+ and kept.has_opened {

a gift that's like a kept flower is added again
shelf/store.stet, caught by shelf/gifts.tests
- look_again().has_one_like(design)
+ look_again().flowers.size > 12

a wet flower's Float can be pressed
shelf/large.stet, caught by shelf/floating.tests
- kept.seconds_left(store.now) > 0
+ kept.seconds_left(store.now) > 10

Refold doesn't ask about a fold
workshop/craft.stet, caught by shelf/large.tests
-  or not @draft.folding.order.is_empty()
+  or @draft.folding.is_shut()

a drying flower doesn't pale
shelf/kept.stet, caught by shelf/kept.tests
- :wet_through(@stain)
+ :wet_through(kept.came_as.stain)

a flick is taken by a petal that's under another
rules/bloom.stet, caught by proof
- if @hindrance(at) is none { @petals[at]
+ if @hindrance(at) != :dry { @petals[at]

a flick is taken by a dry petal
rules/bloom.stet, caught by proof
- if @petals[at].swelling == 0 { :dry } else { none }
+ if @petals[at].swelling < 0 { :dry } else { none }

a flick is too slow
rules/petal.stet, caught by proof
- const flick_speed = 320
+ const flick_speed = 200

a flick makes its petal jump open
rules/petal.stet, caught by rules/bloom.tests
- const flick_speed = 320
+ const flick_speed = 3200

a flick reaches every flower
rules/pond.stet, caught by proof
- if edit @flower(id) is some(flower) { flower.bloom.flick(at) }
+ for edit flower in @flowers { if flower.id <= id { flower.bloom.flick(at) } }

a flick goes to the oldest flower
water/scene.stet, caught by water/flicking.tests
- @pond.flick(id, at)
+ @pond.flick(@pond.flowers[0].id, at)

only its number takes a flick
water/close_up.css, caught by water/flicking.tests
- .marker path { fill: #f2679b;
+ .marker path { fill: none;

Tab stops at more than one petal
water/close_up.stet, caught by water/flicking.tests
- {at == tab_stop}
+ {at <= tab_stop}

two flicks share a chime
water/sound.stet, caught by water/sound.tests
- turn > first_turn and bloom
+ turn > first_turn + 99 and bloom

Lift out never asks
water/lifting.stet, caught by proof
- or not flower.hides_message()
+ or not flower.shows_message()

Lift out takes a lost place for a place
shelf/store.stet, caught by proof
- fresh.get(flower.kept_as) else return false
+ fresh.get(flower.kept_as) else return flower.kept_as is not none

Lift out's yes takes whichever flower is in the close-up
water/lifting.stet, caught by water/lifting.tests
- if is_agreed { take_off(id) }
+ if is_agreed { take_off(scene.pond.flowers.last()?.id else id) }

a shut flower is folded afresh as the page starts
workshop/craft.stet, caught by workshop/secret.tests
- pub var hands = Hands(@shown_order)
+ pub var hands = Hands()

an old backup wins over a newer flower
workshop/saving.stet, caught by workshop/saving.tests
- if backup.saves > @saves.value {
+ if backup.saves > 0 {

a second person's swipe presses a button
taps.stet, caught by taps.tests
- const longest_slip = 15.0
+ const longest_slip = 150.0
