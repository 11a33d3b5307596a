{"date":"2027-01-02","type":"listing","app":"notes","name":"Notes","summary":"Jot things down","license":"GPL-3.0"}
{"date":"2027-01-02","type":"release","app":"notes","version":"1.0","url":"apks/notes-1.0.apk","bytes":1048576,"sha256":"0408ffe712fa942ee3560deb6dfcf95978bf2c2056c2cba2bdf587534a734302"}
{"date":"2027-01-02","type":"listing","app":"maps","name":"Maps","summary":"Find your way offline","license":"GPL-3.0"}
{"date":"2027-01-02","type":"release","app":"maps","version":"3.1","url":"apks/maps-3.1.apk","bytes":1048576,"sha256":"cd85179b2af96f23c99a2779504d61cb6826f70175ab4d328b8cac11ff40666c"}
{"date":"2027-01-02","type":"release","app":"maps","version":"3.2","url":"apks/maps-3.2.apk","bytes":1048576,"sha256":"bbb9f1876344044d6ff752ab2fa66ae100ead4f7f21ea6dcd7edfb05fb5c7cea"}
{"date":"2027-01-02","type":"listing","app":"radio","name":"Radio","summary":"Listen to local stations","license":"GPL-3.0"}
{"date":"2027-01-02","type":"release","app":"radio","version":"0.9","url":"apks/radio-0.9.apk","bytes":1048576,"sha256":"cf90f74a6e66e45578993e0f471439e83a3e665c1022e136146d671d82cfde17"}
{"date":"2027-01-02","type":"listing","app":"torch","name":"Torch","summary":"Light the way","license":"GPL-3.0"}
{"date":"2027-01-02","type":"release","app":"torch","version":"2.0","url":"apks/torch-2.0.apk","bytes":1048576,"sha256":"71daea4156eb2276197df086f3e05bca161ac8e0b147d8bf889f3895e5542da3"}
{"date":"2027-01-05","type":"translation","app":"notes","language":"de","name":"Notizen"}
{"date":"2027-01-05","type":"release","app":"notes","version":"1.1","url":"apks/notes-1.1.apk","bytes":1048576,"sha256":"ae43b545ca73abd5dc2c7dfeb5ea61f31c535dcd77808e60046256435cc590af"}
{"date":"2027-01-08","type":"withdrawal","app":"notes","version":"1.0"}
{"date":"2027-01-08","type":"withdrawal","app":"torch"}
