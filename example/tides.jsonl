{"date":"2027-04-01","type":"listing","app":"tides","name":"Tides","summary":"High and low water","license":"MIT"}
{"date":"2027-04-01","type":"release","app":"tides","version":"1.0","url":"apks/tides-1.0.apk","bytes":4096,"sha256":"abababababababababababababababababababababababababababababababab"}
{"date":"2027-04-01","type":"release","app":"tides","version":"1.1","url":"apks/tides-1.1.apk","bytes":4096,"sha256":"abababababababababababababababababababababababababababababababab"}
{"date":"2027-04-01","type":"release","app":"tides","version":"1.2","url":"apks/tides-1.2.apk","bytes":4096,"sha256":"abababababababababababababababababababababababababababababababab"}
{"date":"2027-04-01","type":"listing","app":"tides.lite","name":"Tides Lite","summary":"Just today"}
{"date":"2027-04-01","type":"release","app":"tides.lite","version":"0.9","url":"apks/tides.lite-0.9.apk","bytes":4096,"sha256":"abababababababababababababababababababababababababababababababab"}
{"date":"2027-04-01","type":"translation","app":"tides.lite","language":"nl","name":"Getijden"}
{"date":"2027-04-02","type":"withdrawal","app":"tides.lite"}
{"date":"2027-04-02","type":"listing","app":"tides.lite","name":"Tides Lite","summary":"Today and tomorrow"}
