import ./fake_card { FakeCard }
import ./geometry

fn filled(byte: u8) -> List<u8> { List.filled(128, byte) }

with Card = FakeCard.new(geometry.parse("page-size 128\ngroups 0-3 of 2") catch _ { panic("typo") })

test "a cut during one page's write ruins its neighbor, and no other group" {
  write(0, [Image { index: 0, bytes: filled(1) }, Image { index: 1, bytes: filled(2) }])
  write(1, [Image { index: 1, bytes: filled(3) }])
  sync()

  Card.steps_left = 0
  expect write(0, [Image { index: 0, bytes: filled(4) }]) fails :power_cut(0)
  Card.restart(:scramble_all)
  expect read(0, 1, 1) != filled(2)
  expect read(1, 0, 2) == filled(0) + filled(3)
}

test "a card that doesn't answer is a fault" {
  Card.sync.answer_next(each(:timed_out, :canceled, :malformed))
  expect sync() fails :broken(_)
}
