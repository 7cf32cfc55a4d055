fn pond_of(flowers: Int) -> Pond {
  var pond = Pond { reach: point(900.0, 750.0) }
  for _ in 0..flowers { _ = pond.float(Design(), 0.0) }
  pond
}

fn run(edit pond: Pond, seconds: Int) {
  for _ in 0..seconds * 20 { pond.advance(50) }
}

fn gap(a: Floater, b: Floater) -> F64 {
  (a.position - b.position).length() - a.radius() - b.radius()
}

test "two flowers drift together, and rest side by side" {
  var pond = pond_of(2)
  pond.flowers[0].position = point(-550.0, 0.0)
  pond.flowers[1].position = point(550.0, 0.0)
  run(edit pond, 60)
  expect gap(pond.flowers[0], pond.flowers[1]).abs() < 20.0
}

test "a full pond has room for all of its flowers to open" {
  var pond = pond_of(most_flowers)
  run(edit pond, 60)
  for a in pond.flowers {
    expect a.bloom.is_open()
    expect pond.flowers.all(b => a.id == b.id or gap(a, b) > -20.0)
  }
}

test "a pond that's full of shut flowers refuses another, even if one of them is limp" {
  var pond = pond_of(most_flowers)
  pond.flowers[2].bloom.drench(each(0, petal.full))
  before = copy pond
  expect pond.float(Design(), 0.0) is none and pond == before
  pond.lift_out(pond.flowers[3].id)
  expect pond.float(Design(), 0.0) is some(arrival) and arrival.made_way is none
}

test "a pond that's full of open flowers gives up a limp one before its oldest" {
  var pond = pond_of(most_flowers)
  run(edit pond, 60)
  ids = pond.flowers.map(it => it.id)
  pond.flowers[2].bloom.drench(petal.full)
  expect pond.float(Design(), 0.0)?.made_way?.id == ids[2]
  expect pond.flower(ids[2]) is none and pond.flower(ids[0]) is not none
  expect pond.float(Design(), 0.0)?.made_way?.id == ids[0]
  expect pond.flower(ids[0]) is none and pond.flowers.size == most_flowers
}

test "a flower that's dunked limp while it's shut gets to open, though the pond is full" {
  var pond = pond_of(most_flowers - 1)
  run(edit pond, 60)
  oldest = pond.flowers[0].id
  unread = pond.float(Design { ..Design(), secret: :message, message: "Boo" }, 0.0)
    else panic("there's room")
  pond.flowers[most_flowers - 1].bloom.drench(petal.full)
  _ = pond.float(Design(), 0.0)
  run(edit pond, 60)
  expect pond.flower(unread.id)?.shows_message() == true
  expect pond.flower(oldest) is none
}

test "a splash wets and pushes a flower that's near it, but leaves a far one dry" {
  var pond = pond_of(1)
  run(edit pond, 1)
  pond.splash(point(800.0, 0.0))
  expect pond.flowers[0].bloom.sogginess == 0
  pond.splash(point(-200.0, 0.0))
  run(edit pond, 1)
  expect pond.flowers[0].bloom.sogginess > 0 and pond.flowers[0].position.x > 40.0
}

type Prank = float | splash(x: i8, y: i8) | shove(x: i8, y: i8) | dunk | lift_out | wait(TimeStep)

test "whatever is done, the flowers stay on the pond" (pranks: List<Prank>) {
  var pond = pond_of(2)
  for prank in pranks {
    match prank {
      :float => _ = pond.float(Design(), 1.0)
      :splash(x, y) => pond.splash(point(F64(x), F64(y)) * 8.0)
      :shove(x, y) => for edit it in pond.flowers { it.push(point(F64(x), F64(y)) * 50.0) }
      :dunk => for edit it in pond.flowers { it.dunk() }
      :lift_out => pond.lift_out(pond.flowers.first()?.id else 0)
      :wait(step) => for _ in 0..20 { pond.advance(step) }
    }

    expect pond.flowers.size <= most_flowers and pond.ripples.size <= most_ripples
    expect pond.flowers.all(it => it.position.x.abs() <= 900.0 and it.position.y.abs() <= 750.0)
  }
}
