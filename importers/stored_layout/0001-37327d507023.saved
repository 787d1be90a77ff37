// `stet accept` wrote this. Don't edit it (stet doc SCHEMAS).
stet 55
program src/main.stet

type ./src/main.Entry in bytes by std/format.Coded<std/bytes.Format<std/bytes.Anywhere>>
  sum -	908a610eb08f63e0985f4b77e4b5d597 read
  step 1 611c1410	-	58297360abd61855	new

copy from_deps/local_sparse/core/receipt.stet	import
  import ./wire { MessageId }

copy from_deps/local_sparse/core/receipt.stet	Verdict
  pub type Verdict = merged | rejected

copy from_deps/local_sparse/core/receipt.stet	Receipt
  pub data Receipt { id: MessageId, verdict: Verdict }

copy from_deps/local_sparse/core/rounding.stet	Precision
  pub type Precision = Int where 1 <= it <= 16

copy from_deps/local_sparse/core/sides.stet	import
  import ./wire { MessageId }

copy from_deps/local_sparse/core/sides.stet	Message
  pub data Message { id: MessageId, bytes: List<u8> }

copy from_deps/local_sparse/core/wire.stet	MessageId
  pub data MessageId { sender: u64, sequence: Size }

copy from_deps/local_sparse/sparse.stet	import
  import ./core/receipt
  import ./core/rounding
  import ./core/sides

copy from_deps/local_sparse/sparse.stet	Message
  pub type Message = sides.Message

copy from_deps/local_sparse/sparse.stet	Precision
  pub type Precision = rounding.Precision

copy from_deps/local_sparse/sparse.stet	Receipt
  pub type Receipt = receipt.Receipt

copy src/main.stet	import
  import bytes as binary { Bytes }
  import ../from_deps/local_sparse/sparse { Message, Precision, Receipt }

copy src/main.stet	Entry
  data Entry { precision: Precision, message: Message, receipt: Receipt }

copy src/main.stet	Entry is Bytes
  Entry is Bytes
