// For a test that has no server to sign in to.
pub fn fake_account(name: Str, customer: Customer) -> Account { Account { name, customer } }
