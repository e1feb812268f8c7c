// Collects new, changed and deleted records that refer to each other, and turns them into an
// ordered list of writes that keeps every reference valid.

pub module

import ./schema
import ./session
import ./value
import ./write

pub type Value = value.Value
pub type Field = value.Field

pub type Schema = schema.Schema
pub type Table = schema.Table
pub type PrimaryKey = schema.PrimaryKey
pub type Reference = schema.Reference
pub type Parking = schema.Parking
pub type BadSchema = schema.BadSchema
pub type SchemaFault = schema.SchemaFault

pub type Session = session.Session
pub type Record = session.Record
pub type Status = session.Status
pub type Rejected = session.Rejected
pub type Reason = session.Reason
pub type Refusal = session.Refusal
pub type Member = session.Member
pub type Clash = session.Clash
pub type BadGeneratedKey = session.BadGeneratedKey
pub type KeyFault = session.KeyFault

pub type Write<V: Owned> = write.Write<V>
pub type Insert<V: Owned> = write.Insert<V>
pub type Update<V: Owned> = write.Update<V>
pub type Delete<V: Owned> = write.Delete<V>
pub type Planned = write.Planned
