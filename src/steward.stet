// What a settlement does each year in its owner's place, by the same code as their commands.
part of settlement

pub fn Settlement.autobuild(edit self) {
  if @autobuilds {
    @build() catch _ {}  // It can't afford a city this year.
  }
}
