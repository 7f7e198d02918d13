# Pocket Pay 4.2
entry: app

app            612,400  @Platform  -> home, payments, sign-up, help, translations
translations 1,862,540  @Platform
ui-kit       1,968,300  @Platform  -> fonts
fonts          918,016  @Platform
okhttp-4.12    801,950  @Platform
database     1,302,750  @Platform

home           540,180  @Growth    -> ui-kit, rewards, activity-feed
rewards        326,700  @Growth    -> confetti-3d, video-player
confetti-3d  1,140,250  @Growth
video-player   934,120  @Growth

payments     1,260,044  @Payments  -> ui-kit, qr-scanner, crypto, okhttp-4.12, card-scan
activity-feed  388,120  @Payments  -> database, okhttp-4.12
qr-scanner     846,500  @Payments
crypto       1,575,808  @Payments
pdf-writer     655,200  @Payments
card-scan      182,300  @Payments  -> digits-model, vision-core
digits-model   540,672  @Payments

sign-up        704,960  @Identity  -> ui-kit, crypto, okhttp-4.12, selfie-check
selfie-check   241,880  @Identity  -> face-model, vision-core
face-model     786,432  @Identity

# These two refer to each other.
vision-core  1,210,400  @Platform  -> gpu-kernels
gpu-kernels    498,760  @Platform  -> vision-core

help           296,410  @Support   -> ui-kit, live-chat, pdf-writer
live-chat      457,090  @Support   -> video-player
