// The files in a kitchen's folder.
import io
import ./cookbook { Cookbook }
import ./kitchen

pub fn read_cookbook(folder: Path) -> Cookbook {
  kitchen.read_cookbook(
    io.read_text("{folder}/recipes.csv"),
    io.read_text("{folder}/sheets.csv"),
    io.read_text("{folder}/stock.csv"),
  )
}
