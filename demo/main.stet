// A company has inherited these account numbers, and nobody knows how the last digit was worked
// out. The program infers what it can, and then asks an old system, which only says yes or no, for
// the rest.
import checkdigit { Findings, Format, Options }

const accounts: List<Text> = [
  "4653-1597", "4267-8531", "4777-8209", "4375-9512", "4833-8208", "4723-9858",
  "4988-2302", "4882-3883", "4775-8399", "4683-0746", "4967-1276", "4555-7879",
  "4030-4148", "4881-1688", "4488-2406", "4813-6516", "4989-1816", "4261-1505",
  "4680-4992", "4054-3729", "4944-6625", "4164-4706", "4118-7056", "4389-8532",
]

// Stands in for the one place where the lost formula still runs.
fn old_system_accepts(account: Str) -> Bool {
  weights = [7, 3, 1, 7, 3, 1, 7, 1]
  digits = account.bytes.filter(byte => byte.is_digit()).map(byte => Int(byte - '0'))
  List.filled_by(8, at => weights[at] * digits[at]).sum() % 10 == 0
}

fn print_findings(findings: Findings) {
  for candidate in findings.candidates { Console.print("  {candidate}") }
  for account in ["4123-4567", "4123-4560", "5123-4560", "6123-4563"] {
    Console.print("  {account} is {findings.verdict(account)}")
  }
}

fn main() {
  // The company knows that accounts begin with 4, or with 51 at a branch that left no examples.
  options = Options { max_mistyped: 1, formats: [Format("4###-###?"), Format("51##-###?")] }
  var bad = List<Text>(), confirmed = List<Text>()
  var findings = checkdigit.infer(accounts, bad, options, confirmed)
  Console.print("From {accounts.size} account numbers:")
  print_findings(findings)
  for at in findings.doubtful() {
    Console.print("  {accounts[at]} looks mistyped")
    for number in findings.corrections(accounts[at]) { Console.print("    Perhaps {number}") }
  }

  while findings.question is some(question) {
    is_good = old_system_accepts(question.identifier)
    Console.print("Is {question.identifier} good? {if is_good { "Yes" } else { "No" }}.")
    if is_good { confirmed.push(question.identifier) } else { bad.push(question.identifier) }
    findings = checkdigit.infer(accounts, bad, options, confirmed)
  }

  Console.print("Now no question is left:")
  print_findings(findings)
}
