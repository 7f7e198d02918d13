# Pocket Pay 4.1
entry: app

app            612,400  @Platform  -> home, payments, sign-up, help, translations
translations 1,480,220  @Platform
ui-kit       2,104,900  @Platform  -> fonts
fonts          918,016  @Platform
okhttp-4.11    788,310  @Platform
database     1,302,750  @Platform

home           540,180  @Growth    -> ui-kit, promo-banners, txn-history
promo-banners  214,600  @Growth    -> gif-decoder
gif-decoder    402,330  @Growth

payments     1,260,044  @Payments  -> ui-kit, qr-reader, crypto, okhttp-4.11, pdf-writer
txn-history    388,120  @Payments  -> database, okhttp-4.11
qr-reader      846,500  @Payments
crypto       1,575,808  @Payments
pdf-writer     655,200  @Payments

sign-up        704,960  @Identity  -> ui-kit, crypto, okhttp-4.11
help           296,410  @Support   -> ui-kit
