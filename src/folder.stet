// The files in a kitchen's folder.
import file_changes
import io
import json
import time { Date }
import ./airline { Reference }
import ./attention
import ./cookbook { Cookbook, is_faithfully_joined }
import ./kitchen { Kitchen }
import ./ledger { Ledger }
import ./letter
import ./names { NameKey }
import ./products { Products }
import ./rows { InputError }
import ./typed_sheet { has_no_kosher_shellfish }

pub fn read_cookbook(folder: Path) -> (Cookbook, Products) {
  claim if succeeds { has_no_kosher_shellfish(result.0.stocks) }

  kitchen.read_cookbook(
    io.read_text("{folder}/recipes.csv"),
    io.read_text("{folder}/sheets.csv"),
    io.read_text("{folder}/stock.csv"),
  )
}

pub fn read_kitchen(folder: Path, today: Date) -> Kitchen {
  claim if succeeds {
    last read_cookbook returned (whole, _) and is_faithfully_joined(today, result.cookbook, whole)
  }

  claim if succeeds { has_no_kosher_shellfish(result.cookbook.stocks) }

  (whole, products) = read_cookbook(folder)
  cookbook = whole.with_remaining_joined(today)
  menus = kitchen.read_menus(io.read_text("{folder}/menus.csv"), cookbook)
  flights = kitchen.read_flights(io.read_text("{folder}/flights.csv"), cookbook, menus, today)
  Kitchen { cookbook, products, menus, flights }
}

// These names are kept out of the Kitchen, so that no declaration can depend on them.
pub fn read_unused(folder: Path) -> List<NameKey> {
  text = io.read_text("{folder}/unused.csv") catch io.Error { reason: :missing, .. } { return [] }
  kitchen.read_unused(text)
}

pub fn load_ledger(folder: Path) -> Ledger {
  loaded = json.decode_saved<Ledger>(io.read("{folder}/ledger.json")) catch failure {
    match failure {
      io.Error(e) => if e.reason is :missing { first_ledger(folder) } else { fail e }
      json.Error(e) => fail InputError { file: "ledger.json", message: "it's damaged: {e}" }
    }
  }

  // A ledger that was deleted, or restored from an old backup, would use numbers a second time.
  for name in notice_files(folder) {
    reference = Reference.parse(name.strip_suffix(".txt") else continue) else continue
    if not loaded.has(reference) {
      fail InputError {
        file: "ledger.json",
        message: "it has no record of notices/{name}, so restore its latest copy, "
          + "or look at that file, and if it isn't a notice, move it out of notices/",
      }
    }
  }

  loaded
}

// Numbers start from 1 only in a folder that has had no run.
fn first_ledger(folder: Path) -> Ledger {
  if io.exists("{folder}/attention.csv") {
    fail InputError {
      file: "ledger.json",
      message: "it's missing, but a run has written attention.csv, so restore its latest copy",
    }
  }

  Ledger()
}

pub fn save_ledger(folder: Path, ledger: Ledger) {
  claim if succeeds { io.save returned _ }
  claim never uses files except [io.save]

  io.save("{folder}/ledger.json", json.encode(ledger))
}

fn notice_files(folder: Path) -> List<Text> {
  io.list_names("{folder}/notices") catch io.Error { reason: :missing, .. } { [] }
}

// Writes every notice that has no file, including any that an interrupted run left unwritten.
// Returns those that it wrote.
pub fn write_notices(folder: Path, ledger: Ledger) -> List<Reference> {
  present = Set.of(notice_files(folder))
  var written = List<Reference>()
  notices = io.Folder.open_or_create("{folder}/notices")
  file_changes.save_many((edit batch) => {
    for airline, account in ledger.accounts {
      for notice in account.notices {
        reference = Reference { airline, number: notice.number }
        name = "{reference}.txt"
        if present.has(name) { continue }
        text = letter.compose(airline, account, notice)
        batch.stage(notices, name, file_changes.SaveOptions { mode: 0o666 }, add => add(text))
        written.push(reference)
      }
    }
  })

  written
}

pub fn write_attention(folder: Path, entries: [attention.Entry]) {
  claim if succeeds { io.save returned _ }
  claim never uses files except [io.save]

  io.save("{folder}/attention.csv", attention.to_csv(entries))
}
