// Carries out each command, and returns what to print.
import ./command_line { BedCommand, Command }
import ./garden { Garden }
import ./report
import ./store

pub fn run(command: Command, path: Path) -> Text {
  match command {
    :init(size) => {
      store.create(path, Garden(size))
      "Started a garden on a plot of {size} metres.\n"
    }
    :resize(size) => store.change(path, garden => {
      garden.resize(size)
      "The plot is now {size} metres.\n"
    })
    :bed(change) => store.change(path, garden => change_bed(edit garden, change))
    :beds => report.beds(store.load(path))
  }
}

fn change_bed(edit garden: Garden, change: BedCommand) -> Text {
  match change {
    :draw(name, area) => {
      reply = if garden.beds.get(name) is some(was) {
        "Redrew '{name}' at {area}. It was at {was}, where that ground's history stays.\n"
      } else {
        "Drew '{name}' at {area}.\n"
      }

      garden.draw_bed(name, area)
      reply
    }
    :rename(name, new_name) => {
      garden.rename_bed(name, new_name)
      "Renamed '{name}' to '{new_name}'.\n"
    }
    :erase(name) => {
      area = garden.bed(name)
      garden.erase_bed(name)
      "Erased '{name}'. It was at {area}, where that ground's history stays.\n"
    }
  }
}
