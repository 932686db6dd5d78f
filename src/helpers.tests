// What the tests of several modules share. Sample maps are in samples.tests, and the helpers that
// run the command are in main.tests.
import ./compose { compose }
import ./map_reader { read_map }
import ./map_writer { write_map }
import ./mapping { Mapping }
import ./samples { first_map, second_map, shop_map }
import ./traces { restore_trace }

pub fn read_maps(texts: [Str]) -> List<Mapping> { texts.map(text => read_map(text)) }

// Returns the text that `namemap compose` writes for these maps.
pub fn combined_text(maps: [Mapping]) -> Text { write_map(compose(copy maps)) }

// Returns the combined map as it is once it's been saved and read back.
pub fn saved(maps: [Mapping]) -> Mapping { read_map(combined_text(maps)) }

pub fn restored(map_texts: [Str], trace: Str) -> Text {
  restore_trace(read_maps(map_texts), trace).utf8_lossy()
}

pub fn restored_by_both(text: Str) -> Text { restored([first_map, second_map], text) }

pub fn restored_in_shop(text: Str) -> Text { restored([shop_map], text) }

pub fn without_file_names(text: [u8]) -> List<Text> {
  text.utf8_lossy().lines().map(line => {
    (call, some(rest)) = line.cut('(') else return line
    call + rest[rest.bytes.find_where(byte => byte is ':' | ')') else panic("no location")..]
  })
}

pub type Blank = space | tab

pub fn blank_text(blanks: [Blank]) -> Text {
  blanks.map(blank => if blank is :space { " " } else { "\t" }).join("")
}
