import ./script { reading }

test "a line only has what changed" {
  (a, b) = (reading(0, 5, inode: 7, name: "/a"), reading(2, 2, inode: 8, name: "/b"))
  var encoder = Encoder.new()
  expect encoder.encode(Sample { at: 0s, readings: Map.of_pairs([(3, a)]) })
    == `{"at":0,"opened":[{"fd":3,"name":"/a","device":1,"inode":7,"position":0,"size":5}]}` + "\n"

  _ = encoder.encode(Sample { at: 1ms, readings: Map.of_pairs([(3, a), (4, b)]) })
  expect encoder.encode(Sample { at: 2ms, readings: Map.of_pairs([(4, b), (3, a)]) })
    == `{"at":2000}` + "\n"
  expect encoder.encode(Sample { at: 3ms, readings: Map.of_pairs([(4, Reading { ..b, size: 9 })]) })
    == `{"at":3000,"closed":[3],"moved":[[4,2,9]]}` + "\n"
}

type Few = Int where 0 <= it <= 2
data View { descriptor: Few, has_odd_name: Bool, inode: Few, position: Bytes, size: Bytes }

test "samples read back as they were written" (samples: List<(List<View>, Bool)>) {
  var encoder = Encoder.new(), decoder = Decoder.new()
  for second, (views, is_blurred) in samples {
    readings: Map<Descriptor, Reading> = Map.of(views, view => {
      name = if view.has_odd_name { "/é \"\n" } else { "/a" }
      (view.descriptor, reading(view.position, view.size, view.inode, name))
    })

    sample = Sample { at: second * 1s, readings, is_blurred }
    line = encoder.encode(sample)
    expect line.count("\n") == 1
    decoder.decode(line)
    expect decoder.sample == sample
  }
}

test "a damaged line is refused" {
  var decoder = Decoder.new()
  decoder.decode(`{"at":5}`)
  expect decoder.decode(`{"at":5}`) fails :out_of_order
  expect decoder.decode(`{"at":6,"closed":[3]}`) fails :not_open(3)
  expect decoder.decode(`{"at":7,"moved":[[4,0,0]]}`) fails :not_open(4)
  expect decoder.decode(
    each("", `{"at":-1}`, `{"at":8,"mov`, `{"at":8,"moved":[[4,-1,0]]}`)
  ) fails :malformed(_)
}
