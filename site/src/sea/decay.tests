import shading { direction, vec2 }
import ../rules/carcass { Carcass }
import ./whale { Whale }

test "a patch smells of the layer that lies open, and of no other" {
  var carcass = Carcass.new(100)
  expect reek(carcass.patches[0]) == vec3(350, 0, 0)
  _ = carcass.remove(0, :hide, 700_000)
  expect reek(carcass.patches[0]) == vec3(0, 350, 0)
  _ = carcass.remove(0, :flesh, 1_800_000)
  expect reek(carcass.patches[0]) == vec3(0, 0, 350)
  _ = carcass.remove(0, :bone, 900_000)
  expect reek(carcass.patches[0]) == vec3(0, 0, 0)
}

test "in a beat, microbes take a five-thousandth of each patch's open layer, and no other" {
  var ledger = Ledger.new([]), plume = Plume()
  ledger.lower(0, 50)
  ledger.rot(0, 3, :hide, 350_000)
  whale = Whale { species: :minke, at: vec2(70, 40), tailward: direction(4.5), curl: 0.5 }
  rot(Fall.new(0, whale), edit ledger, edit plume)
  for id, patch in ledger.whales[0].patches {
    expect (patch.hide, patch.flesh, patch.bone)
      == (if id == 3 { (0, 899_820, 450_000) } else { (349_930, 900_000, 450_000) })
  }
}
