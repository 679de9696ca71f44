// Names for hatchlings and strays.

const names: List<Text> = """
  Acorn Agate Alder Amber Anvil Arbor Aster Barley Bauble Bezel Bobbin Bodkin Briar Buckle Burr
  Button Calico Cinder Clover Cobble Cricket Crumpet Damson Dapple Detent Dial Doodle Ember Fable
  Fennel Fidget Flint Fob Fusee Garnet Gimbal Gimlet Grommet Hazel Inkling Jasper Jig Juniper
  Kettle Lantern Locket Marble Medlar Mica Minim Mote Nettle Nib Nutmeg Opal Pallet Pebble Pewter
  Pinion Pip Pivot Plover Quill Quince Ratchet Rivet Russet Saffron Sequin Shim Sorrel Spindle
  Sprocket Tansy Tassel Teasel Thimble Tinsel Toggle Trinket Tuppence Verge Vesper Whistle Wicket
  """.words()
  .list()
  .map(word => Text(word))

// There are far more names than a nest and its clutch can use, so one is always free.
pub fn unused_name(number: Int, taken: [Text]) -> Text {
  claim not taken.has(result)

  free = names.filter(name => not taken.has(name))
  free[number.floor_mod(free.size)]
}
