{"date":"2027-03-01","type":"listing","app":"tides","name":"Tides","summary":"High and low water near you","description":"Works out the tides for three thousand harbors from tables that are stored on the phone, and draws them for the week ahead. It needs no account and no network.","license":"MIT"}
{"date":"2027-03-01","type":"release","app":"tides","version":"2.0","url":"apks/tides-2.0.apk","bytes":2097152,"sha256":"419cd27271354efceb9ac24b9e4165ed057861c51b4eef8119fe73a031a3cc8f"}
{"date":"2027-03-01","type":"listing","app":"birds","name":"Birds","summary":"Name the bird that you saw","description":"Narrows down a bird by its size, colors and song, and keeps a diary of sightings with the place and the time of each. All of the pictures come with the app.","license":"GPL-3.0-only"}
{"date":"2027-03-01","type":"release","app":"birds","version":"1.4","url":"apks/birds-1.4.apk","bytes":2097152,"sha256":"2d3a34f4033775f831caf54da5837f930f56723ed19e2b2b416722fa83e4e15a"}
{"date":"2027-03-01","type":"listing","app":"level","name":"Level","summary":"Hang it straight"}
{"date":"2027-03-01","type":"release","app":"level","version":"1.0","url":"apks/level-1.0.apk","bytes":2097152,"sha256":"d8f2238f709cd12dda2743ca6bf55c30eeeb4a7213ee5996f9e684b4bf086082"}
{"date":"2027-03-01","type":"translation","app":"birds","language":"pt","name":"Aves","summary":"Identifique a ave que viu"}
{"date":"2027-03-02","type":"release","app":"tides","version":"2.1","url":"apks/tides-2.1.apk","bytes":2097152,"sha256":"94ae79f4ed9801aa887d463f45b8810fd6f5d9ebca7a1e078580c1a98ca21a17"}
{"date":"2027-03-02","type":"withdrawal","app":"tides","version":"2.0"}
{"date":"2027-03-02","type":"translation","app":"level","language":"pt-br","name":"Nível"}
{"date":"2027-03-02","type":"withdrawal","app":"level","language":"pt-br"}
