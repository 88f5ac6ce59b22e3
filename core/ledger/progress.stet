// Proofs that the books never leave the jobs, or a cut, with no way forward.
part of ledger

// There's no deadlock: some job is running, has the cut that it awaits, or has news to answer. A
// job with a promise can only be held up by pages that are recalled, and whoever holds those has
// news, even if it's waiting too. A cut that no recall can finish is below the minimums, and then
// the youngest job that awaits it is refused.
pub proof fn some_job_can_go_on(ledger: Ledger) {
  require not ledger.accounts.is_empty()
  claim any job in 0..ledger.accounts.size {
    ledger.accounts[job].request is :idle
      or (ledger.accounts[job].request is :awaiting_cut and ledger.granted <= ledger.goal)
      or ledger.news(job) is not :nothing
  }

  if ledger.accounts.find_where(account => account.held > account.target) is some(job) {
    prove ledger.news(job) is :recall(_)
  } else if ledger.accounts.find_where(
    account => account.request is :idle | :refused | :over_budget(_)
  ) is some(job) {
    prove ledger.accounts[job].request is :idle or ledger.news(job) is not :nothing
  } else if ledger.accounts.find_last_where(account => account.request is :awaiting_cut)
      is some(job) {
    if ledger.granted > ledger.goal {
      prove ledger.accounts.sum(account => account.target) > ledger.goal
      prove every account in ledger.accounts {
        account.target == account.floor() and account.request is not :promised(_)
      }

      prove ledger.accounts.sum(account => i128(account.floor())) > ledger.goal
      prove is_deadlocked(ledger.accounts, ledger.goal)
      prove ledger.news(job) is :refusal(_)
    }
  }
}

// A cut is never left undone: some job has a recall to answer, unless all are down to their
// minimums.
pub proof fn a_cut_goes_on(ledger: Ledger) {
  require ledger.granted > ledger.goal
  claim (any job in 0..ledger.accounts.size { ledger.news(job) is :recall(_) })
    or every account in ledger.accounts { account.held == account.costs.minimum() }
}
