// Bills and credit notes, and what each comes to for each payer.
import fields
import json { Json }
import time { Date }
import ./coverage { Payer, Verdict }
import ./machine { Both }

pub type Money = Decimal(2)

pub type Cost = Money where 0 <= it <= 99_999.99, "Enter 0 to 99,999.99, with two decimals at most."

pub data Costs { parts: Cost, labor: Cost }

// `ends_on` is the end date when the fault was reported, or none if the sale had no such warranty.
pub data Charge { cost: Cost, payer: Payer, ends_on: Date? }

// A fault and its machine, as they were when it was closed.
pub data Repair {
  machine_id: Text,
  fault_id: Text,
  dealership: Text,
  customer: Text,
  product: Text,
  serial: Text,
  description: Text,
  reported_on: Date,
  parts: Charge,
  labor: Charge,
}

pub type Reason = Text
  where not it.is_blank() and it.char_count() <= 300, "Give a reason of up to 300 characters."

// A credit note has the same Repair as the bill that it reverses.
pub type Kind = bill | credit_note(bill_number: Int, reason: Reason)

pub data Document { dealership_id: Text, number: Int, issued_on: Date, kind: Kind, repair: Repair }

pub Document is Json

pub fn Document.key(self) -> (Text, Int) { (@dealership_id, @number) }

pub fn Document.fault_key(self) -> (Text, Text) { (@repair.machine_id, @repair.fault_id) }

pub table Billing | label: Str {
  not_closed      | "Not closed"
  billed          | "Billed"
  out_of_date     | "Bill out of date"
}

// `bill` is the one that the fault is closed with, and `verdicts` are as they stand now.
pub fn billing(bill: Document?, verdicts: Both<Verdict>) -> Billing {
  claim result.is_right_for(bill, verdicts.parts.payer, verdicts.labor.payer)

  repair = bill?.repair else return :not_closed
  is_right = repair.parts.agrees_with(verdicts.parts) and repair.labor.agrees_with(verdicts.labor)
  if is_right { :billed } else { :out_of_date }
}

fn Charge.agrees_with(self, verdict: Verdict) -> Bool { @cost == 0 or @payer == verdict.payer }

// The dealership's parts and labor, and all of the customer's share.
pub data Shares { parts: Money, labor: Money, customer: Money }

pub Shares is fields.Fields

// What a list shows of a document.
pub data Line {
  dealership_id: Text,
  key number: Int,
  is_credit_note: Bool,
  issued_on: Date,
  product: Text,
  serial: Text,
  description: Text,
  shares: Shares,
}

pub Line is fields.Fields

fn Charge.share_of(self, payer: Payer) -> Money {
  if @payer == payer { @cost } else { 0 }
}

pub fn Document.line(self) -> Line {
  claim result.is_right_for(self)

  // Whoever pays, no cent is lost, or charged to both of them.
  claim result.shares.parts.units + result.shares.labor.units + result.shares.customer.units
    == @signed(@repair.parts.cost.units + @repair.labor.cost.units)

  Repair { product, serial, description, parts, labor, .. } = @repair
  is_credit_note = @kind is not :bill
  sign = if is_credit_note { -1 } else { 1 }
  Line {
    dealership_id: @dealership_id,
    number: @number,
    is_credit_note,
    issued_on: @issued_on,
    product,
    serial,
    description,
    shares: Shares {
      parts: parts.share_of(:warranty) * sign,
      labor: labor.share_of(:warranty) * sign,
      customer: (parts.share_of(:customer) + labor.share_of(:customer)) * sign,
    },
  }
}

// ## What the claims mean by a right answer

spec fn Charge.cents_for(self, payer: Payer) -> Int {
  if @payer == payer { @cost.units } else { 0 }
}

pub spec fn Repair.cents_for(self, payer: Payer) -> Int {
  @parts.cents_for(payer) + @labor.cents_for(payer)
}

pub spec fn Document.signed(self, cents: Int) -> Int {
  if @kind is :bill { cents } else { -cents }
}

pub spec fn Line.is_right_for(self, document: Document) -> Bool {
  repair = document.repair
  (@dealership_id, @number, @issued_on)
      == (document.dealership_id, document.number, document.issued_on)
    and @is_credit_note == (document.kind is not :bill)
    and (@product, @serial, @description) == (repair.product, repair.serial, repair.description)
    and @shares.parts.units == document.signed(repair.parts.cents_for(:warranty))
    and @shares.labor.units == document.signed(repair.labor.cents_for(:warranty))
    and @shares.customer.units == document.signed(repair.cents_for(:customer))
}

// `parts` and `labor` are the payers that the fault's verdicts name now.
pub spec fn Billing.is_right_for(self, standing: Document?, parts: Payer, labor: Payer) -> Bool {
  bill = standing else return self is :not_closed
  has_moved = (bill.repair.parts.cost > 0 and bill.repair.parts.payer != parts)
    or (bill.repair.labor.cost > 0 and bill.repair.labor.payer != labor)
  if has_moved { self is :out_of_date } else { self is :billed }
}
