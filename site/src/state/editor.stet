// The sketch that's open, and what's derived from it.
import ../rules/examples { Example }
import ../rules/model { Model }

pub live current = Model(Example.shop.sketch())
