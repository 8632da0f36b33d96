// Managers add accounts and hand out their tokens. Estimators list them to find a customer.
import json { Json }
import sql { Row }
import server/auth
import server/db { Page, Tx }
import server/http { Created, Staff }
import server/owned
import server/row
import server/verbs { Verbs }
import ./access { AccountEditor, Login, Manager, Role }
import ./errors
import ./nuls
import ./offer { Name }

pub fn add_routes(edit router: http.Router<Login>) {
  router.change("POST /accounts", add_account)
  router.read("GET /accounts", list_accounts)

  // A token is never stored, so a retry can't be sent the same one. It gets a new one.
  router.change("POST /accounts/:id/token", replace_token, key: :ignored)
}

data NewAccount is Json { name: Name, role: Role }
data Added is Json, Row { id: Int }

fn add_account(manager: Manager, edit tx: Tx, new: NewAccount) -> Created<Added> {
  nuls.refuse_in_account(new.name)
  editor = AccountEditor(edit tx, manager)
  Created(row.required(tx.execute_one<Added>("""
    insert into {access.accounts_to_manage(editor)} (name, role) values ({new.name}, {new.role})
    returning id
    """)))
}

data Account is Json, Row { id: Int, name: Text, role: Role }

fn list_accounts(staff: Staff<Login>, paging: owned.Wanted<100>) -> Page<Account> {
  db.page<Account>(access.accounts(staff), "id", paging.page())
}

// The account's last token stops working.
fn replace_token(manager: Manager, edit tx: Tx, id: Int) -> http.Response {
  if id == access.admin_id { fail errors.admin_token() }

  editor = AccountEditor(edit tx, manager)
  token = auth.new_token()
  tx.must_change(
    "update {access.accounts_to_manage(editor)} set token_hash = {token.hash} where id = {id}"
  )
  http.json_with_token(201, "token", token)
}
