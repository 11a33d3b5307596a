{"date":"2027-02-01","type":"listing","app":"notes","name":"Notes","summary":"Jot things down","description":"Keeps short notes and checklists on the phone, sorts them into folders, and finds any of them by a word. It needs no account and no network.","license":"GPL-3.0"}
{"date":"2027-02-01","type":"release","app":"notes","version":"1.0","url":"apks/notes-1.0.apk","bytes":1048576,"sha256":"0408ffe712fa942ee3560deb6dfcf95978bf2c2056c2cba2bdf587534a734302"}
{"date":"2027-02-01","type":"listing","app":"maps","name":"Maps","summary":"Find your way offline","description":"Shows streets and trails from maps that are stored on the phone, and plans routes for walking, cycling and driving without a network.","license":"GPL-3.0"}
{"date":"2027-02-01","type":"release","app":"maps","version":"3.2","url":"apks/maps-3.2.apk","bytes":1048576,"sha256":"bbb9f1876344044d6ff752ab2fa66ae100ead4f7f21ea6dcd7edfb05fb5c7cea"}
{"date":"2027-02-01","type":"listing","app":"radio","name":"Radio","summary":"Listen to local stations"}
{"date":"2027-02-01","type":"listing","app":"torch","name":"Torch","summary":"Light the way"}
{"date":"2027-02-01","type":"translation","app":"notes","language":"de","name":"Notizen","summary":"Schnell etwas festhalten","description":"Speichert kurze Notizen und Listen auf dem Telefon, ordnet sie in Mappen und findet jede über ein Wort. Ein Konto oder ein Netz ist nicht nötig."}
{"date":"2027-02-01","type":"translation","app":"maps","language":"de","name":"Karten","summary":"Ohne Netz ans Ziel","description":"Zeigt Straßen und Wege aus Karten, die auf dem Telefon liegen, und plant Routen zu Fuß, mit dem Rad und mit dem Auto, ganz ohne Netz."}
{"date":"2027-02-01","type":"translation","app":"radio","language":"de","summary":"Sender aus der Nähe hören"}
{"date":"2027-02-01","type":"translation","app":"torch","language":"fr","name":"Flashlight"}
{"date":"2027-02-02","type":"withdrawal","app":"radio","language":"de"}
{"date":"2027-02-02","type":"translation","app":"torch","language":"en","name":"Flashlight"}
{"date":"2027-02-02","type":"release","app":"notes","version":"1.1","url":"apks/notes-1.1.apk","bytes":1048576,"sha256":"ae43b545ca73abd5dc2c7dfeb5ea61f31c535dcd77808e60046256435cc590af"}
