test "an honest delivery is invoiced and booked once, on its day, at the order's price" (
  deal: Deal,
) {
  file = honest(deal)
  date = deal.delivered_on else {
    expect file == Paperwork { order: deal.order }
    return
  }

  net = deal.order.unit_price * deal.order.quantity
  expect file.delivery_note is some(note)
    and note.date == date
    and note.side == deal.order.side
    and note.quantity == deal.order.quantity
  expect file.invoice is some(invoice)
    and invoice.date == date
    and invoice.side == deal.order.side
    and invoice.net == net
    and invoice.total == net + invoice.tax
  expect file.entries == [Entry(date, deal.order.side, deal.order.party, net)]
}
