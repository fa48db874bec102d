import ./letter

// The program's first version wrote these. Kitchens have such files, so don't make them again.
const first_ledger: [u8] = embed "../golden/ledger.json"
const first_notice: [u8] = embed "../golden/NW-0003.txt"

test "a ledger from the first version is read, and its notice still says the same" {
  ledger = json.decode_saved<Ledger>(first_ledger)
  account = ledger.accounts["NW"]
  expect letter.compose("NW", account, account.notices[2]).bytes == first_notice
  expect [1, 2, 3].filter(number => account.is_outstanding(number)) == [2, 3]
  expect account.batches.is_empty()
}
