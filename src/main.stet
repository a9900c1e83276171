// Reads the catalog and the media library, and prints each product's gallery, the images that can't
// be used, and the pictures to take. Or it prints a plan of the pieces to build for those pictures.
import cli
import io
import json
import printf
import system
import tasks
import ./catalog { Entry }
import ./gallery { Assignment, Gallery, are_galleries_of, are_rejections_of, assign }
import ./images { Image, has_no_empty_tag }
import ./json_report
import ./media
import ./plan { Plan, is_plan_for, plan_shoot, products_to_plan }
import ./product { Product }
import ./promises { is_report_on }
import ./services
import ./shooting { Shot, shooting_list }
import ./showroom { Description, Sample, are_described, find_samples }
import ./text_report

// Any whole number will do. One that's too large for a Size is more builds than any plan can have.
data Budget { limit: Size }

Budget is Shown {
  fn text(self) -> Text { "{@limit}" }
}

Budget is FromText {
  misfit = "must be a whole number, 0 or more"
  fn read(text: Str) -> Budget? { Budget { limit: try text.parse_size_clamped() } }
}

// Finds misleading and missing furniture photos. Set CATALOG_URL and MEDIA_URL to the services'
// addresses, and CATALOG_TOKEN and MEDIA_TOKEN if they need bearer tokens.
data Options {
  json: Bool,  // print the report or the plan as JSON
  plan: Bool,  // print the pieces to build and their pictures, in place of the report
  builds: Budget?,  // stop the plan after N builds at most
  products: List<Text>,  // plan only this product, and any others that are named
  samples: List<Description>,  // first use this showroom piece, as ID:OPTION=VALUE,...
}
  where plan or builds is none, "--builds needs --plan",
    plan or products.is_empty(), "--product needs --plan",
    plan or samples.is_empty(), "--sample needs --plan"

Options is cli.Cli {
  builds as "--builds N", products as "--product ID", samples as "--sample PIECE"
}

table Cause   | exit_code: u8 {
  service     | 1
  setting     | 2
  lost_output | 3
}

data Failure { cause: Cause, message: Text }

// A report is only printed once both services have been read in full, and it's about what they
// sent.
claim before print_report(assignment, shots, _) {
  any services.fetch_all<Entry>(_, _) returned entries {
    any services.fetch_images(_) returned library {
      (any services.fetch_all<media.Entry>(_, _) returned sent {
        media.describes_all(sent, library)
      })
        and is_report_on(entries, library, assignment.galleries, shots)
        and are_rejections_of(
          assignment.rejections,
          assignment.galleries.map(gallery => gallery.product),
          library,
        )
    }
  }
}

// So is a plan, and it's for just the products, the samples and the budget that were asked for.
claim before print_plan(galleries, planned, options) {
  any services.fetch_products(_) returned products {
    any services.fetch_images(_) returned library {
      ids = options.products
      asked_for = products.filter(product => ids.is_empty() or ids.has(product.id))
      are_galleries_of(galleries, asked_for, library) and any find_samples(_, _) returned samples {
        are_described(samples, options.samples, products)
          and is_plan_for(planned, galleries, samples, options.builds?.limit)
      }
    }
  }
}

// No image is matched or rejected for a tag that's empty.
claim before assign(_, library) {
  every image in library { has_no_empty_tag(image) }
}

claim never uses Stdout except [print_report, print_plan, cli.read, cli.report]

fn safe_line(line: Str) -> Text { "{printf.replace_control_chars(line)}\n" }

fn print_report(assignment: Assignment, shots: [Shot], options: Options) {
  io.with_stdout(add => {
    if options.json { return json_report.write(assignment, shots, add) }
    text_report.write(assignment, shots, line => add(safe_line(line)))
  })
}

fn print_plan(galleries: [Gallery], planned: Plan, options: Options) {
  lists_samples = not options.samples.is_empty()  // That's so even if none takes a picture.
  io.with_stdout(add => {
    if options.json {
      return json_report.write_plan(galleries, planned, lists_samples, add)
    }

    text_report.write_plan(galleries, planned, lists_samples, line => add(safe_line(line)))
  })
}

// The plan leaves these out, and whoever gave them needs to know why.
fn warn_of_unsold(descriptions: [Description], samples: [Sample], products: [Product]) {
  for at, sample in samples {
    if sample.is_sold_in(products) { continue }
    piece = json.quote("{descriptions[at]}")
    io.print_error("missing-photos: --sample: {piece} isn't sold, so it won't be photographed")
  }
}

fn read_services() -> (List<Product>, List<Image>) {
  (catalog_api, media_api) = (services.catalog_client(), services.media_client()) catch e {
    fail Failure { cause: :setting, message: "{e}" }
  }

  tasks.all(
    () => services.fetch_products(catalog_api) catch e {
      fail Failure { cause: :service, message: "can't read the catalog: {e.reason}" }
    },
    () => services.fetch_images(media_api) catch e {
      fail Failure { cause: :service, message: "can't read the media library: {e.reason}" }
    },
  )
}

// The services are read here and not by the caller, so that the library is freed before printing.
fn run_report(options: Options) {
  (products, library) = read_services()
  assignment = assign(products, library)
  shots = shooting_list(assignment.galleries)
  print_report(assignment, shots, options) catch e {
    fail Failure { cause: :lost_output, message: "the report is incomplete: {e}" }
  }
}

fn run_plan(options: Options) {
  (products, library) = read_services()
  chosen = products_to_plan(products, options.products) catch e {
    ids = e.ids.map(id => json.quote(id)).join(", ")
    fail Failure { cause: :setting, message: "--product: the catalog doesn't have {ids}" }
  }

  samples = find_samples(options.samples, products) catch e {
    fail Failure { cause: :setting, message: "--sample: {e.reason}" }
  }

  warn_of_unsold(options.samples, samples, products)
  galleries = assign(chosen, library).galleries
  planned = plan_shoot(galleries, samples, options.builds?.limit)
  print_plan(galleries, planned, options) catch e {
    fail Failure { cause: :lost_output, message: "the plan is incomplete: {e}" }
  }
}

fn run(options: Options) {
  if options.plan { run_plan(options) } else { run_report(options) }
}

pub fn main() -> u8 {
  options = cli.read<Options>("missing-photos") catch e { return cli.report(e) }
  run(options) catch failure {
    return io.report(
      failure.cause.exit_code,
      "missing-photos: {system.unquoted_line(failure.message)}",
    )
  }

  0
}
