// clay RECIPE [--out FOLDER]
//
// Follows a recipe for colored clay, prints each piece's size and weight, and saves the pictures.
import cli
import io
import system
import ./gallery { Format, Subject }
import ./layers { Warning }
import ./picture { Resolution }
import ./recipe
import ./report
import ./session { Session }
import ./sizes { is_workable }
import ./steps { Mistake }

type Thickness = F64 where is_workable(it), "has to be from 0.001 to 100000"

// Follows colored clay through a recipe's steps, and shows the pattern on any slice.
data Options {
  recipe: cli.File,
  out: cli.File?,          // save the pictures in this folder
  thin: Thickness = 0.2,   // warn of a layer thinner than this many millimeters
  format: Format = :svg,   // an SVG has captions, and a PPM has just the pixels
  size: Resolution = 600,  // pixels on the longer side of a slice or a view
}

Options is cli.Cli {
  recipe as "RECIPE", out as "-o --out FOLDER", format as "--format"
}

type Failure =
  | in_recipe(Mistake)
  | read_failed(io.Error)
  | picture_is_recipe(Path)
  | write_failed(io.Error)

// Nothing is saved or printed until the whole recipe has been followed without a mistake.
claim before io.make_folders(_, _) { session.follow returned _ }
claim before io.is_same_file(_, _) { session.follow returned _ }
claim before save_pictures(_, _, _, _) { session.follow returned _ }
claim before io.with_stdout(_) { session.follow returned _ }
claim never uses files except [io.read_text, io.make_folders, io.is_same_file, save_pictures]
claim never uses Stdout except [io.with_stdout, cli.read, cli.report]

// No picture is saved until all of them have been compared with the recipe.
claim before save_pictures(saved, _, _, _) { refuse_to_replace_recipe(pictures: saved) returned _ }

data PictureFile { path: Path, subject: Subject }

fn picture_files(followed: Session, folder: Path, format: Format) -> List<PictureFile> {
  gallery.catalog(followed, format)
    .map(((name, subject)) => PictureFile { path: "{folder}/{name}", subject })
}

fn save_pictures(pictures: [PictureFile], followed: Session, warning: Warning?, options: Options) {
  for file in pictures {
    bytes = gallery.draw(followed, warning, file.subject, options.format, options.size)
    io.save(file.path, bytes, durable: false)
  }
}

fn refuse_to_replace_recipe(pictures: [PictureFile], options: Options) {
  for file in pictures {
    if is_recipe(file.path, options) { fail Failure.picture_is_recipe(file.path) }
  }
}

// A picture's link is followed only to see where it leads, since nothing is saved through one. If
// it loops, or leads out of both the folder and the recipe, it's left for the save to refuse.
fn is_recipe(path: Path, options: Options) -> Bool {
  io.is_same_file(path.any_links(), options.recipe.path()) catch e {
    if e.reason is :denied | :invalid { false } else { fail e }
  }
}

fn run(options: Options) {
  text = io.read_text(options.recipe.path()) catch e { fail Failure.read_failed(e) }
  followed = session.follow(recipe.parse(text)) catch e { fail Failure.in_recipe(e) }
  warning = layers.first_warning(followed.studio.clay, followed.outcomes, options.thin)
  if options.out is some(folder) {
    pictures = picture_files(followed, folder.path(), options.format)
    {
      // The folder comes first, so that a message about it names it, and not one of its pictures.
      io.make_folders(folder.path())
      refuse_to_replace_recipe(pictures, options)
      save_pictures(pictures, followed, warning, options)
    } catch io.Error(e) {
      fail Failure.write_failed(e)
    }
  }

  io.with_stdout(print => print(report.text(followed, warning))) catch e {
    fail Failure.write_failed(e)
  }
}

fn main() -> u8 {
  options = cli.read<Options>("clay") catch e { return cli.report(e) }
  run(options) catch failure {
    return match failure {
      :in_recipe(mistake) =>
        io.report(1, "clay: line {mistake.line}: {system.unquoted_line(mistake.message)}")
      :read_failed(e) => io.report(2, "clay: {e}")
      :picture_is_recipe(path) =>
        io.report(2, "clay: the picture {path} is the recipe, so nothing was saved")
      :write_failed(e) => io.report(3, "clay: the output is incomplete: {e}")
    }
  }

  0
}
