expect frame_named_in("12.jpg", 7) == 12
expect frame_named_in("R1-04522-007A.jpg", 7) == 7
expect frame_named_in("été.png", 7) fails e and e.message.contains("frame number")
expect frame_named_in("", 7) fails e and e.message.contains("frame number")
expect frame_named_in("99999999999999999999.jpg", 7) fails e and e.message.contains("no frame")

// A roll's number is never the frame, wherever it stands and however long it is.
expect frame_named_in("12-roll7.jpg", 7) == 12
expect frame_named_in("roll0000000000000000000000007-12.jpg", 7) == 12

expect frame_named_in("roll99999999999999999999-12.jpg", 7) fails e
  and e.message.contains("is roll 7")

expect frame_named_in("roll7 roll9 12.jpg", 7) fails e and e.message.contains("roll 9")

// With more than one character after "roll", it's an ordinary number.
expect frame_named_in("roll - 9.jpg", 7) == 9
expect frame_named_in("roll #9-03.jpg", 7) == 3

expect frame_named_in("roll7 (2) 08.jpg", 7) == 8
expect frame_named_in("smile :) 12 (frame.jpg", 7) == 12
expect frame_named_in("roll7 (12.jpg", 7) == 12
expect frame_named_in("12 (a (b) 2).jpg", 7) fails e and e.message.contains("brackets")
expect frame_named_in("12 (roll7).jpg", 7) fails e and e.message.contains("brackets")
expect frame_named_in("12 (1) roll7.jpg", 7) fails e and e.message.contains("brackets")

test "any name gives a frame or a reason" (name: Text) {
  _ = frame_named_in(name, 7) catch e {
    expect e.kind is :invalid
    return
  }
}
