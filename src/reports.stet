// Writes statements out for the command.
import json { Json }
import ./books { Amount, Name }
import ./settlements { Settlement }
import ./statements { Cover, Statement }

data Document is Json { merchants: List<Merchant> }

data Merchant {
  merchant: Name,
  can_promise: Amount,
  unrecovered_refunds: Amount,
  covers: List<Cover>,
  settlements: List<Settlement>,
}

pub fn as_json(statements: [Statement]) -> Text {
  merchants = statements.map(statement => Merchant {
    merchant: statement.merchant,
    can_promise: statement.can_promise(),
    unrecovered_refunds: statement.unrecovered_refunds,
    covers: statement.covers,
    settlements: statement.settlements,
  })

  json.encode(Document { merchants }) + "\n"
}
