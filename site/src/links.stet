// What follows the # in a link to a drawn shape, as in "shape=0,-60_40,0_0,60&name=Diamond&end".
// Its last word shows that it's all there, since a name's own & is encoded.
import ./design { Design }
import ./names { Name, name_from }
import ./outline { Outline }

pub fn fragment_for(design: Design, name: Name) -> Text {
  "shape={design.outline.code()}&name={name.percent_encode()}&end"
}

// Anyone can write a link, so it's checked as a new drawing is.
pub fn shape_in(fragment: Str) -> (Design, Name)? {
  (code, typed) = try fields_of(fragment)
  name = try name_from(typed)
  (try Design.of(try Outline.read(code)), name)
}

fn fields_of(fragment: Str) -> (Text, Text)? {
  (shape, some(rest)) = fragment.cut('&') else return none
  (name, some("end")) = rest.cut('&') else return none
  (try shape.strip_prefix("shape="), try (try name.strip_prefix("name=")).percent_decode())
}

// A link is read as the very code and name that were put in it.
pub proof fn fields_read_back(design: Design, name: Name) {
  claim fields_of(fragment_for(design, name)) is some((code, typed))
    and code == design.outline.code()
    and typed == name
}
